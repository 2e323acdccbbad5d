// Whether the worksheet is open, and which panel a phone shows with the board.
import ../rules/game { Game }
import ./interruptions { interrupt }

pub table Panel | title: Str {
  keypad        | "Keypad"
  street        | "Street"
  orders        | "Orders"
  advice        | "Hints"
}

pub var shows_orders = false
pub var in_front = Panel.keypad

tested claim @in_front != :orders or @shows_orders

pub fn bring_forward(panel: Panel) {
  @in_front = panel
  if panel == :orders { @shows_orders = true }
}

pub fn close_orders() {
  @shows_orders = false
  put_away(:orders)
  interrupt(:worksheet_closed)
}

// A win comes into sight, and one puzzle's advice doesn't stay in front for the next.
pub fn follow_game(game: Game?) {
  shown = game else return put_away(:advice)
  if shown.is_won() { bring_forward(:advice) }
}

fn put_away(panel: Panel) {
  if @in_front == panel { @in_front = :keypad }
}
