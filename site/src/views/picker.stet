// Chooses a level, and a puzzle within it. Each puzzle keeps its marks, so there's nothing to
// confirm.
import icons { Icon }
import ../rules/levels { Level }
import ../session/address
import ../session/loading
import ../session/saving

pub view Picker() {
  live id = loading.puzzle_id

  <div class="segmented" role="group" aria-label="Level">
    for level in Level.all {
      <button aria-pressed={level == @id.level} on.click={open_level(level)}>
        "{level.title} "<small class="muted">"{level.size}×{level.size}"</small>
      </button>
    }
  </div>
  <div class="stepper" role="group" aria-label="Puzzle">
    <Arrow by={-1} aria-label="Previous puzzle"><Icon name={icons.chevron_left}/></Arrow>
    <span>"No. {@id.number}"</span>
    <Arrow by={1} aria-label="Next puzzle"><Icon name={icons.chevron_right}/></Arrow>
  </div>
}

// A level opens where it was left.
fn open_level(level: Level) {
  if level != loading.puzzle_id.level { address.open(saving.latest_at(level)) }
}

view Arrow(by: i8, children: view(), ...button) {
  live target = loading.puzzle_id.offset(by)

  <button
    class="ghost icon"
    disabled={@target is none}
    on.click={address.open(@target else return)}
    ...
  >
    children()
  </button>
}
