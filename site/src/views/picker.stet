// Chooses a level, and a puzzle within it. Each puzzle keeps its marks, so there's nothing to
// confirm.
import icons { Icon }
import ../rules/levels { Level }
import ../session

pub view Picker() {
  live id = session.puzzle_id

  <div class="segmented" role="group" aria-label="Level">
    for level in Level.all {
      <button aria-pressed={level == @id.level} on.click={session.open_level(level)}>
        "{level.title} "<small class="muted">"{level.size}×{level.size}"</small>
      </button>
    }
  </div>
  <div class="stepper" role="group" aria-label="Puzzle">
    <Step by={-1} aria-label="Previous puzzle"><Icon name={icons.chevron_left}/></Step>
    <span>"No. {@id.number}"</span>
    <Step by={1} aria-label="Next puzzle"><Icon name={icons.chevron_right}/></Step>
  </div>
}

view Step(by: i8, children: view(), ...button) {
  live target = session.puzzle_id.stepped(by)

  <button
    class="ghost icon"
    disabled={@target is none}
    on.click={session.open(@target else return)}
    ...
  >
    children()
  </button>
}
