// Skyline in the Fog: a skyline puzzle in which the depth of the fog is one of the unknowns.
import widgets/tooltips
import ./keyboard
import ./session/dragging
import ./session/panels
import ./session/play
import ./views/advice { Advice }
import ./views/board { Board }
import ./views/header { Header }
import ./views/help { Help }
import ./views/keypad { Keypad }
import ./views/orders { Orders }
import ./views/street_view { StreetView }
import ./views/switcher { Switcher }

view Page() {
  var shows_help = false

  <div class="page dark" class.with-orders={panels.shows_orders} on.keydown={keyboard.press(event)}>
    <Header on.help={@shows_help = true}/>
    <main class="front-{panels.in_front.name}">
      if play.current is some(game) and dragging.pictured is some(pictured) {
        <Board game={pictured}/>
        if panels.shows_orders { <Orders game={game}/> }
        <div class="beside">
          <StreetView game={pictured} has_grips={not game.is_won()}/>
          <Keypad game={game}/>
          <Advice game={game}/>
        </div>
        <Switcher/>
      } else {
        <p class="loading" role="status">"The fog is rolling in…"</p>
      }
    </main>
    if @shows_help { <Help on.close={@shows_help = false}/> }
    <tooltips.Tooltips/>
  </div>
}
