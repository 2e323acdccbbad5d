// The title, the choice of puzzle, and the way to the help.
import icons { Icon }
import ./picker { Picker }
import ./signs { SignNotice }

pub view Header(on.help) {
  <header>
    <hgroup>
      <h1>"Skyline " <span>"in the Fog"</span></h1>
      <SignNotice/>
    </hgroup>
    <Picker/>
    <button class="ghost" aria-label="How to play" on.click={on.help()}>
      <Icon name={icons.circle_question_mark}/><span class="wide-only">"How to play"</span>
    </button>
  </header>
}
