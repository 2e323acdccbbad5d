// Doing without a rooftop sign.
import ../session

// It's in the page's header, so that a phone shows it whichever panel is in front.
pub view SignNotice() {
  <p class="sign-notice" id="sign-notice" role="status">
    if session.sign_down is some(lot) { "Sign down at {lot.spot().title()}" }
  </p>
}
