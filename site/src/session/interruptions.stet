// A hint, a trial and a drag are each about the page as it was when they began. This says what ends
// each of them early.
import ./dragging
import ./hinting
import ./trials

// A drag ends whenever its grip may have gone, as it has on another street or in a trial.
pub table Interruption | ends_hint: Bool | ends_trial: Bool | ends_drag: Bool {
  game_changed         | true            | true             | true
  selection_changed    | false           | true             | true
  selected_again       | false           | false            | true
  trial_began          | false           | false            | true
  worksheet_closed     | false           | true             | false
}

pub fn interrupt(cause: Interruption) {
  if cause.ends_hint { hinting.dismiss() }
  if cause.ends_trial { trials.end() }
  if cause.ends_drag { dragging.cancel() }
}
