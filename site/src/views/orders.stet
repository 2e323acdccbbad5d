// The worksheet for the selected street.
import icons { Icon }
import ../rules/game { Crossing, Game }
import ../rules/grid { Street }
import ../rules/marking { with_orders_marked }
import ../rules/outlook
import ../rules/wording
import ../rules/worksheet { Worksheet }
import ../session/panels
import ../session/play
import ../session/selection
import ../session/trials

// The focus goes into the worksheet as it opens, and back to the board as it closes.
pub fn open() {
  panels.bring_forward(:orders)
  Window.focus(if trials.shown is some(trial) { order_id(trial.order) } else { "orders" })
}

pub fn close() {
  panels.close_orders()
  selection.focus()
}

pub fn toggle() {
  if panels.shows_orders { close() } else { open() }
}

// Ends a trial, and goes back to its order in the list.
pub fn leave_trial() {
  if trials.shown is none { return }
  open()
  trials.end()
}

// On a phone, a trial hides the list, so the focus goes to the button that leads back.
fn choose(order: [Int]) {
  trials.toggle(order)
  if trials.shown is not none { Window.focus("back-to-list") }
}

fn order_id(order: [Int]) -> HtmlName {
  var number = 0
  for height in order { number = 10 * number + height }
  "order-{number}"
}

pub view OrdersButton() {
  <button class="small orders-button" aria-expanded={panels.shows_orders} on.click={toggle()}>
    <Icon name={icons.list_ordered}/>"Orders"
  </button>
}

pub view Orders(game: Game) {
  live street = selection.cursor.street()
  live sheet = Worksheet(game, @street)
  live can_mark = with_orders_marked(game, @street) != game

  <section class="panel orders" id="orders" aria-label="Worksheet" tabindex="-1">
    <header role="status">
      <h2>{headline(@sheet.count, @street)}</h2>
      <p>{explain(@sheet, @street)}</p>
    </header>
    <ul>
      for order in @sheet.listed key wording.spaced(order) {
        <Order game={game} street={@street} order={order}/>
      }
    </ul>
    <button class="gold-edged mark-these" disabled={not @can_mark} on.click={mark_these()}>
      "Mark these"
    </button>
  </section>
}

// The button is off once it's been used, so it can't keep the focus.
fn mark_these() {
  play.mark_orders()
  Window.focus("orders")
}

view Order(game: Game, street: Street, order: List<Int>) {
  live name = wording.spaced(order)
  live depths = describe_depths(game, street, order)
  live crossing = Crossing { street, order }
  live is_crossed = game.crossings.has(@crossing)

  <li class.crossed={@is_crossed}>
    <button
      class="plain order"
      id={order_id(order)}
      aria-label={if @is_crossed { "Try {@name}, crossed out" } else { "Try {@name}" }}
      aria-description={@depths}
      aria-pressed={trials.shown?.order == order}
      on.click={choose(order)}
    >
      <span class="heights">
        if @is_crossed { <s>{@name}</s> } else { {@name} }
      </span>
      if @depths is some(depths) { <small>" {depths}"</small> }
    </button>
    <button
      class="ghost cross"
      aria-label={if @is_crossed { "Restore {@name}" } else { "Cross out {@name}" }}
      disabled={game.is_won()}
      on.click={play.set_crossed(@crossing, not @is_crossed)}
    >
      <Icon name={if @is_crossed { icons.undo_2 } else { icons.x }}/>
    </button>
  </li>
}

fn describe_depths(game: Game, street: Street, order: [Int]) -> Text? {
  if street is :avenue(_) { return none }
  "depth " + wording.listed(worksheet.depths_for(game, street, order, 0), "or")
}

fn headline(count: Int, street: Street) -> Text {
  match count {
    0 => "No order fits {street.short_title()}"
    1 => "1 order fits {street.short_title()}"
    else => "{count} orders fit {street.short_title()}"
  }
}

fn explain(sheet: Worksheet, street: Street) -> Text {
  if sheet.count == 0 { return "Your marks rule them all out." }
  if sheet.listed.is_empty() { return "They're listed at {worksheet.most_listed} or fewer." }
  "Read from the {outlook.side_name(street, :start)}."
}
