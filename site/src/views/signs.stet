// Doing without a rooftop sign. Each button goes once it's been used, so it hands the focus to the
// sign's lot.
import ../rules/levels { PuzzleId }
import ../session
import ../session/selection

// It's in the page's header, so that a phone shows it whichever panel is in front.
pub view SignNotice() {
  <p class="sign-notice" id="sign-notice" role="status">
    if session.sign_down is some(lot) { "Sign down at {lot.spot().title()}" }
  </p>
}

// The keypad's prompt says which sign this is, or why it has to stay.
pub view TakeDownButton(harder: PuzzleId, is_needed: Bool) {
  <button
    class="sign-button"
    aria-describedby="prompt"
    disabled={is_needed}
    on.click={
      session.move_sign(harder)
      selection.focus()
    }
  >
    "Take it down"
  </button>
}

pub view PutBackButton() {
  <button
    class="sign-button"
    aria-describedby="sign-notice"
    on.click={
      session.put_sign_back()
      selection.focus()
    }
  >
    "Put the sign back"
  </button>
}
