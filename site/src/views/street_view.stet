// The selected street, as a picture and in words.
import browser
import icons { Icon }
import ../drawing/street_layout { frame }
import ../drawing/street_picture
import ../rules/game { Game }
import ../rules/grid { Street }
import ../rules/outlook { End }
import ../rules/wording
import ../rules/worksheet { Trial }
import ../session/dragging
import ../session/selection
import ../session/trials
import ./orders
import ./stage

pub view StreetView(game: Game, has_grips: Bool) {
  live street = selection.cursor.street()
  live cross_street = selection.cursor.cross_street()

  <section class="panel street" class.trying={trials.shown is not none} aria-label="Street view">
    <header>
      <h2>{@street.title()}</h2>
      <button class="ghost small turn" on.click={selection.turn_to(@cross_street)}>
        <Icon name={icons.corner_down_right}/>"Turn to {@cross_street.short_title()}"
      </button>
      if trials.shown is not none {
        <button
          class="ghost small back"
          id="back-to-list"
          aria-describedby="trial"
          on.click={orders.open()}
        >
          <Icon name={icons.arrow_left}/>"Back to the list"
        </button>
      }
    </header>
    <div
      class="picture"
      on.pointermove={
        storey = street_layout.storey_height(game.size()) * event.height / frame.height
        dragging.move(event.id, event.client_y, storey)
      }
      on.pointerup={dragging.release(event.id)}
      on.pointercancel={dragging.cancel()}
    >
      <canvas
        aria-hidden="true"
        on.mount={await stage.animate(element, frame, stage.street_scene, street_picture.draw)}
      ></canvas>
      if trials.shown is not none {
        <span class="trial-label">"Trial"</span>
      } else if has_grips {
        <Grips game={game} street={@street}/>
      }
    </div>
    <div id="trial" role="status">
      if trials.shown is some(trial) { <p>{describe_trial(trial, @street)}</p> }
    </div>
    <ul>
      for end in End.all {
        <li>
          if trials.shown is some(trial) {
            {describe(trial.game, @street, end, "this trial shows")}
          } else {
            {describe(game, @street, end, "your marks show")}
          }
        </li>
      }
    </ul>
  </section>
}

// Each bank has a grip to drag it up and down by. The keypad does the same job for the keyboard.
view Grips(game: Game, street: Street) {
  for (row, _) in street_layout.banks(street, game.size()) key row {
    depth = game.marks.at(:fog(row)).value()
    <span
      class="grip"
      aria-hidden="true"
      data-tip="Drag to raise or lower the fog"
      style.left="{100.0 * street_layout.grip_left(street, row, game.size()) / frame.width}%"
      style.width="{100.0 * street_layout.grip_width / frame.width}%"
      style.top="{100.0 * street_layout.grip_y(depth else 0, game.size()) / frame.height}%"
      on.pointerdown={if event.button == 0 { dragging.grab(event.id, row, event.client_y) }}
      // With this, the grip follows the pointer even outside the picture.
      on.pointermove={}
    >
      {depth.map(it => "{it}") else "?"}<Icon name={icons.chevrons_up_down}/>
    </span>
  }
}

fn describe_trial(trial: Trial, street: Street) -> Text {
  fog = match street {
    :boulevard(_) => "depth {trial.fogs[0]}"
    :avenue(_) => "depths " + wording.listed(trial.fogs, "and")
  }

  "A trial of {wording.spaced(trial.order)}, at {fog}."
}

fn describe(game: Game, street: Street, end: End, source_shows: Str) -> Text {
  heights = game.city().roofs_on(street)
  in_view = outlook.look(game, street, end).seen.map(at => heights[at])
  roofs = if in_view.is_empty() { "no roofs" } else { "the " + wording.listed(in_view, "and") }
  "From the {outlook.side_name(street, end)}, {source_shows} {roofs}."
}
