// The board is a canvas. Clear buttons lie over it, for the pointer, the keyboard and screen
// readers.
import browser
import ../drawing/board_picture
import ../drawing/layout { Area }
import ../rules/game { Game }
import ../rules/grid { Spot, Street }
import ../rules/outlook { End }
import ../rules/wording
import ../session
import ./stage

pub view Board(game: Game) {
  // A number marks the selected spot, so no other spot may be left with the focus.
  task follow_selection {
    restart on session.selection.spot

    if document.query_selector(".board [aria-current]:focus") is not none {
      Window.focus(spot_id(session.selection.spot))
    }
  }

  <div class="board" role="group" aria-label="The city">
    <canvas
      aria-hidden="true"
      on.mount={await stage.animate(element, layout.board, stage.game_scene, board_picture.draw)}
    ></canvas>
    for spot in grid.spots(game.size()) key spot_id(spot) {
      <Target
        area={layout.spot_area(spot, game.size())}
        id={spot_id(spot)}
        aria-label={spot.title()}
        aria-description={describe_spot(game, spot)}
        aria-current={spot == session.selection.spot}
        tabindex={if spot == session.selection.spot { 0 } else { -1 }}
        on.focus={session.follow_focus(spot)}
        on.click={session.pick(spot)}
      />
    }
    for at, street in grid.streets(game.size()) key at {
      for end in End.all {
        <Target
          area={layout.count_area(street, end, game.size())}
          aria-label="{street.title()} from the {outlook.side_name(street, end)}"
          aria-description={describe_count(game, street, end)}
          tabindex="-1"
          on.click={session.turn_to(street)}
        />
      }
    }
  </div>
}

view Target(area: Area, ...button) {
  <button
    class="plain"
    style.left="{100.0 * area.x / layout.board.width}%"
    style.top="{100.0 * area.y / layout.board.height}%"
    style.width="{100.0 * area.width / layout.board.width}%"
    style.height="{100.0 * area.height / layout.board.height}%"
    ...
  ></button>
}

pub fn spot_id(spot: Spot) -> HtmlName {
  match spot {
    :roof(row, column) => "roof-{row}-{column}"
    :fog(row) => "fog-{row}"
  }
}

fn describe_spot(game: Game, spot: Spot) -> Text {
  words = match game.marks.at(spot) {
    :blank => "unmarked"
    :pencil(values) => "maybe " + wording.listed(values, "or")
    :firm(depth) if spot is :fog(_) => "depth {depth}"
    :firm(height) if game.has_sign(spot) => "sign {height}"
    :firm(height) => "height {height}"
  }

  if game.is_repeated(spot) { "{words}, repeated" } else { words }
}

fn describe_count(game: Game, street: Street, end: End) -> Text {
  seen = outlook.look(game, street, end)
  "count {seen.wanted}, {seen.verdict.name}"
}
