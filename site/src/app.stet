// Skyline in the Fog: a skyline puzzle in which the depth of the fog is one of the unknowns.
import widgets/tooltips
import ./keyboard
import ./session
import ./views/advice { Advice }
import ./views/board { Board }
import ./views/keypad { Keypad }
import ./views/picker { Picker }
import ./views/street_view { StreetView }

view Page() {
  <div class="page dark" on.keydown={keyboard.press(event)}>
    <header>
      <h1>"Skyline " <span>"in the Fog"</span></h1>
      <Picker/>
    </header>
    <main>
      if session.current is some(game) and session.pictured is some(pictured) {
        <Board game={pictured}/>
        <div class="beside">
          <StreetView game={pictured} has_grips={not game.is_won()}/>
          <Keypad game={game}/>
          <Advice game={game}/>
        </div>
      } else {
        <p class="loading" role="status">"The fog is rolling in…"</p>
      }
    </main>
    <tooltips.Tooltips/>
  </div>
}
