// The buttons that mark the selected spot.
import icons { Icon }
import ../rules/game { Game }
import ../rules/grid { Spot }
import ../session/loading
import ../session/play
import ../session/selection
import ./orders { OrdersButton }
import ./signs { PutBackButton, TakeDownButton }

pub view Keypad(game: Game) {
  live spot = selection.cursor.spot
  live mark = game.marks.at(@spot)
  live is_locked = game.has_sign(@spot) or game.is_won()
  live harder = if game.has_sign(@spot) { loading.puzzle_id.with_sign_down(@spot) } else { none }
  live is_needed = @harder is some(id) and id.puzzle_from(game.puzzle) is none

  <section class="panel keypad" aria-label="Marks">
    <header>
      <p class="prompt" id="prompt">{prompt(game, @spot, @is_needed)}</p><OrdersButton/>
    </header>
    <div class="numbers" class.pencil={play.is_pencil} class.unsure={@mark is :pencil(_)}>
      for number in @spot.values(game.size()) {
        <button
          aria-pressed={@mark.has(number)}
          disabled={@is_locked}
          on.click={play.enter(number)}
        >
          "{number}"
        </button>
      }
    </div>
    if @harder is some(id) { <TakeDownButton harder={id} is_needed={@is_needed}/> }
    <div class="tools">
      <button class="ghost" aria-pressed={play.is_pencil} on.click={play.toggle_pencil()}>
        <Icon name={icons.pencil}/>"Pencil"
      </button>
      <button class="ghost" disabled={@is_locked or @mark == :blank} on.click={play.erase()}>
        <Icon name={icons.eraser}/>"Erase"
      </button>
      <button class="ghost" disabled={not play.can_undo} on.click={play.step_back()}>
        <Icon name={icons.undo_2}/>"Undo"
      </button>
      <button class="ghost" disabled={not play.can_redo} on.click={play.step_forward()}>
        <Icon name={icons.redo_2}/>"Redo"
      </button>
      <button class="ghost" disabled={game == Game(game.puzzle)} on.click={play.start_over()}>
        <Icon name={icons.rotate_ccw}/>"Restart"
      </button>
    </div>
    if loading.sign_down is not none { <PutBackButton/> }
  </section>
}

fn prompt(game: Game, spot: Spot, is_needed: Bool) -> Text {
  if is_needed { return "The puzzle needs the sign at {spot.title()}" }
  if game.has_sign(spot) { return "{spot.title()} has a rooftop sign" }
  match spot {
    :roof(_, _) => "Height at {spot.title()}"
    :fog(row) => "Depth of the fog on {grid.Street.boulevard(row).title()}"
  }
}
