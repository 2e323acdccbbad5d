// Says how the game stands, and gives hints.
import icons { Icon }
import ../rules/game { Game }
import ../rules/hints { Hint }
import ../rules/wording
import ../session/address
import ../session/hinting
import ../session/loading
import ../session/saving

pub view Advice(game: Game) {
  <section class="panel advice" class.won={game.is_won()} aria-label="Advice" tabindex="-1">
    <div role="status">
      if game.is_won() {
        <h2>"Good morning!"</h2>
        <p>
          "You found every roof and every bank of fog. That makes {saving.solved_count.with_noun("city", "cities")} solved."
        </p>
      } else if hinting.shown is some(hint) {
        <Reasoning hint={hint}/>
      } else {
        <p class="remaining">{remaining(game)}</p>
        <p>
          "Every row and column holds each height once. An edge number counts the roofs seen from there: "
          "those that top both their own row's fog and all nearer roofs."
        </p>
      }
    </div>
    if not game.is_won() {
      <button
        class="gold-edged"
        on.click={if hinting.shown is none { hinting.ask() } else { hinting.accept() }}
      >
        <Icon name={icons.lightbulb}/>{hint_label(hinting.shown)}
      </button>
    } else if loading.puzzle_id.offset(1) is some(next) {
      <button class="gold-edged" on.click={address.open(next)}>
        "Play {next.title()}"<Icon name={icons.arrow_right}/>
      </button>
    }
  </section>
}

view Reasoning(hint: Hint) {
  <p class="hint">{hint.words}</p>
  if not hint.orders.is_empty() {
    <ul>
      for at, order in hint.orders key at {
        <li>{wording.spaced(order)}</li>
      }
    </ul>
  }
}

fn hint_label(hint: Hint?) -> Str {
  shown = hint else return "Hint"
  if shown.restored is not none { return "Restore it" }
  if shown.marks[0].1 == :blank { "Erase it" } else { "Mark it" }
}

fn remaining(game: Game) -> Text {
  open = game.open_spots()
  if open.is_empty() {
    return "Everything is marked, but what's in red breaks a rule."
  }

  depths = open.count(spot => spot is :fog(_))
  heights = open.size - depths
  "{heights.with_noun("height", "heights")} and {depths.with_noun("fog depth", "fog depths")} to find"
}
