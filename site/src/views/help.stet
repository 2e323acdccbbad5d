// The rules, with a street to try them on.
import browser
import widgets/dialog
import widgets/shortcuts
import ../drawing/scene { Scene }
import ../drawing/street_layout { frame }
import ../drawing/street_picture
import ../keyboard
import ../rules/cursor { Cursor }
import ../rules/lesson
import ../rules/outlook { End, look }
import ../rules/worksheet
import ./stage

pub view Help(on.close) {
  <dialog.Dialog class="help" aria-label="How to play" on.close={on.close()}>
    <h2 tabindex="-1" autofocus>"How to play"</h2>
    <div class="halves">
      <Rules/>
      <Practice/>
    </div>
    <AboutOrders/>
    <details>
      <summary>"Keys"</summary>
      <p>"The arrows move, and a number marks the selected lot or fog gauge."</p>
      <shortcuts.Sheet commands={keyboard.listed_commands}/>
    </details>
    <footer><button class="primary" on.click={on.close()}>"Into the fog"</button></footer>
  </dialog.Dialog>
}

view Rules() {
  <ol>
    <li>
      <strong>"Build the city. "</strong>
      "Every boulevard (a row) and every avenue (a column) holds each height once. "
      "The lit rooftop signs give you a few."
    </li>
    <li>
      <strong>"Find the fog. "</strong>
      "Each boulevard has its own depth, from 0 up to one less than the tallest height, and depths may repeat. "
      "Fog hides every building on that boulevard that's at or below it, from all four sides, but nothing beyond it."
    </li>
    <li>
      <strong>"Match the counts. "</strong>
      "An edge number is how many roofs are seen from there. A roof counts only when it tops the fog "
      "that it stands in and all nearer roofs, even those that the fog hides."
    </li>
    <li>
      <strong>"Never guess. "</strong>
      "Every height and depth can be deduced. Click an edge number to look along its street, "
      "as you've marked it so far."
    </li>
    <li>
      <strong>"Make it harder. "</strong>
      "In Haze and Mist, select a sign and choose “Take it down”, unless the puzzle needs it. "
      "“Put the sign back” returns to the ordinary puzzle. Each keeps its own marks."
    </li>
  </ol>
}

view AboutOrders() {
  <h3>"The worksheet"</h3>
  <ul class="halves">
    <li>
      <strong>"List the orders. "</strong>
      "Orders, or the key O, says how many orders of the selected street fit its counts and your marks, "
      "right or wrong. With {worksheet.most_listed} or fewer, it lists them."
    </li>
    <li>
      <strong>"Try one. "</strong>
      "Choose an order to see it in the street view, in the least fog that fits. This marks nothing. "
      "To end the trial, choose it again or press Escape."
    </li>
    <li>
      <strong>"Cross some out. "</strong>
      "The × beside an order strikes it out, and the same button restores it."
    </li>
    <li>
      <strong>"Mark the rest. "</strong>
      "“Mark these” gives the street's lots and fog just the numbers that the uncrossed orders leave: "
      "firm if there's one, and otherwise in pencil."
    </li>
  </ul>
}

view Practice() {
  var depth = 0
  live game = lesson.game(@depth)
  live outlooks = End.all.map(end => look(@game, lesson.street, end))

  <div class="practice">
    <canvas
      aria-hidden="true"
      on.mount={
        await stage.animate(
          element,
          frame,
          () => Scene(@game, Cursor { spot: :fog(0) }),
          street_picture.draw,
        )
      }
    ></canvas>
    <label>
      "Try it. How deep is the fog, if 2 roofs are seen from each end?"
      <input type="range" aria-label="Depth of the fog" min="0" max="4" value={edit @depth}/>
    </label>
    <p role="status">
      "At depth {@depth}, it's {@outlooks[0].seen.size} from the west and {@outlooks[1].seen.size} from the east."
      if @outlooks.all(outlook => outlook.verdict == :met) { <strong>" That's it!"</strong> }
    </p>
  </div>
}
