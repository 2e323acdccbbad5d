// The hint that's showing. It marks nothing until it's taken.
import ../rules/cursor { Cursor }
import ../rules/hints { Hint, next_hint }
import ./panels
import ./play
import ./selection

pub var shown: Hint? = none

// A hint is about the marks as they are now.
tested claim if @shown is some(hint) { play.current is some(game) and next_hint(game) == hint }

pub fn ask() {
  hint = next_hint(play.current else return) else return
  spot = if hint.marks.is_empty() { selection.cursor.spot } else { hint.marks[0].0 }
  selection.select(Cursor { spot }.turned_to(hint.street))
  @shown = hint
  panels.bring_forward(:advice)
}

pub fn accept() {
  hint = @shown else return
  if hint.restored is some(crossing) {
    play.set_crossed(crossing, false)
  } else {
    play.make_marks(hint.marks)
  }
}

pub fn dismiss() { @shown = none }
