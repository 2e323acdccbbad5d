// The selected street, as a picture and in words.
import browser
import icons { Icon }
import ../drawing/street_layout
import ../drawing/street_picture
import ../rules/game { Game }
import ../rules/grid { Street }
import ../rules/outlook { End }
import ../rules/wording
import ../session
import ./stage

pub view StreetView(game: Game) {
  live street = session.selection.street()
  live crossing = session.selection.cross_street()

  <section class="panel street" aria-label="Street view">
    <header>
      <h2>{@street.title()}</h2>
      <button class="ghost small" on.click={session.turn_to(@crossing)}>
        <Icon name={icons.corner_down_right}/>"Turn to {@crossing.short_title()}"
      </button>
    </header>
    <div class="picture">
      <canvas
        aria-hidden="true"
        on.mount={await stage.animate(element, street_layout.frame, street_picture.draw)}
      ></canvas>
    </div>
    <ul>
      for end in End.all { <li>{describe(game, @street, end)}</li> }
    </ul>
  </section>
}

fn describe(game: Game, street: Street, end: End) -> Text {
  heights = game.city().roofs_on(street)
  seen = outlook.look(game, street, end).seen.map(at => heights[at])
  roofs = if seen.is_empty() { "no roofs" } else { "the " + wording.listed(seen, "and") }
  "From the {outlook.side_name(street, end)}, your marks show {roofs}."
}
