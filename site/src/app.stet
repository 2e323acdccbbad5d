// Skyline in the Fog: a skyline puzzle in which the depth of the fog is one of the unknowns.
import ./keyboard
import ./session
import ./views/advice { Advice }
import ./views/board { Board }
import ./views/keypad { Keypad }
import ./views/picker { Picker }
import ./views/street_view { StreetView }

view Page() {
  <div class="page dark" on.keydown={keyboard.press(event)}>
    <header>
      <h1>"Skyline " <span>"in the Fog"</span></h1>
      <Picker/>
    </header>
    <main>
      if session.current is some(game) {
        <Board game={game}/>
        <div class="beside">
          <StreetView game={game}/>
          <Keypad game={game}/>
          <Advice game={game}/>
        </div>
      } else {
        <p class="loading" role="status">"The fog is rolling in…"</p>
      }
    </main>
  </div>
}
