// The board is a canvas. Clear buttons lie over it, for the pointer, the keyboard and screen
// readers.
import browser
import ../drawing/board_picture
import ../drawing/layout { Area }
import ../rules/game { Game }
import ../rules/grid { Spot, Street }
import ../rules/outlook { End, look, side_name }
import ../rules/wording
import ../session/selection { spot_id }
import ./stage

pub view Board(game: Game) {
  <div class="board" role="group" aria-label="The city">
    <canvas
      aria-hidden="true"
      on.mount={await stage.animate(element, layout.board, stage.game_scene, board_picture.draw)}
    ></canvas>
    for spot in grid.spots(game.size()) key spot_id(spot) {
      <Target
        area={layout.spot_area(spot, game.size())}
        id={spot_id(spot)}
        aria-label={spot.title()}
        aria-description={describe_spot(game, spot)}
        aria-current={spot == selection.cursor.spot}
        tabindex={if spot == selection.cursor.spot { 0 } else { -1 }}
        on.focus={selection.note_focus(spot)}
        on.click={selection.note_click(spot)}
      />
    }
    for at, street in grid.streets(game.size()) key at {
      for end in End.all {
        <Target
          area={layout.count_area(street, end, game.size())}
          aria-label="{street.title()} from the {side_name(street, end)}"
          aria-description={describe_count(game, street, end)}
          tabindex="-1"
          on.click={selection.turn_to(street)}
        />
      }
    }
  </div>
}

view Target(area: Area, ...button) {
  <button
    class="plain"
    style.left="{100.0 * area.x / layout.board.width}%"
    style.top="{100.0 * area.y / layout.board.height}%"
    style.width="{100.0 * area.width / layout.board.width}%"
    style.height="{100.0 * area.height / layout.board.height}%"
    ...
  ></button>
}

fn describe_spot(game: Game, spot: Spot) -> Text {
  words = match game.marks.at(spot) {
    :blank => "unmarked"
    :pencil(values) => "maybe " + wording.listed(values, "or")
    :firm(depth) if spot is :fog(_) => "depth {depth}"
    :firm(height) if game.has_sign(spot) => "sign {height}"
    :firm(height) => "height {height}"
  }

  if game.is_repeated(spot) { "{words}, repeated" } else { words }
}

fn describe_count(game: Game, street: Street, end: End) -> Text {
  outlook = look(game, street, end)
  "count {outlook.wanted}, {outlook.verdict.name}"
}
