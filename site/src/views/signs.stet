// Doing without a rooftop sign.
import ../rules/cursor { Cursor }
import ../rules/levels { PuzzleId }
import ../session/address
import ../session/loading
import ../session/selection

// It's in the page's header, so that a phone shows it whichever panel is in front.
pub view SignNotice() {
  <p class="sign-notice" id="sign-notice" role="status">
    if loading.sign_down is some(lot) { "Sign down at {lot.spot().title()}" }
  </p>
}

// The keypad's prompt says which sign this is, or why it has to stay.
pub view TakeDownButton(harder: PuzzleId, is_needed: Bool) {
  <button
    class="gold-edged sign-button"
    aria-describedby="prompt"
    disabled={is_needed}
    on.click={move_sign(harder)}
  >
    "Take it down"
  </button>
}

pub view PutBackButton() {
  <button class="gold-edged sign-button" aria-describedby="sign-notice" on.click={put_sign_back()}>
    "Put the sign back"
  </button>
}

fn put_sign_back() {
  lot = loading.sign_down else return
  selection.select(Cursor { ..selection.cursor, spot: lot.spot() })
  move_sign(loading.puzzle_id.ordinary())
}

// Scrolling would bring another control under the pointer. The button goes once it's been used, so
// the sign's lot gets the focus.
fn move_sign(id: PuzzleId) {
  address.open_without_scrolling(id)
  selection.focus()
}
