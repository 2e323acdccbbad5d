// Doing without a rooftop sign.
import ../rules/levels { PuzzleId }
import ../session
import ./board

// It's in the page's header, so that a phone shows it whichever panel is in front.
pub view SignNotice() {
  <p class="sign-notice" id="sign-notice" role="status">
    if session.sign_down is some(lot) { "Sign down at {lot.spot().title()}" }
  </p>
}

// The keypad's prompt says which sign this is, or why it has to stay.
pub view TakeDownButton(harder: PuzzleId, is_needed: Bool) {
  <button
    class="sign-button"
    aria-describedby="prompt"
    disabled={is_needed}
    on.click={
      session.move_sign(harder)
      focus_lot()
    }
  >
    "Take it down"
  </button>
}

pub view PutBackButton() {
  <button
    class="sign-button"
    aria-describedby="sign-notice"
    on.click={
      session.put_sign_back()
      focus_lot()
    }
  >
    "Put the sign back"
  </button>
}

// Each button goes once it's been used, so it can't keep the focus.
fn focus_lot() { Window.focus(board.spot_id(session.selection.spot)) }
