// The order that's being tried in the street view. It marks nothing.
import ../rules/worksheet { Trial, trial_of }
import ./interruptions { interrupt }
import ./panels
import ./play
import ./selection

pub var shown: Trial? = none

// A trial is of the selected street under the marks as they are, and needs the worksheet open.
tested claim if @shown is some(trial) {
  panels.shows_orders
    and play.current is some(game)
    and trial_of(game, selection.cursor.street(), trial.order) == trial
}

pub fn toggle(order: [Int]) {
  if @shown is some(trial) and trial.order == order { return end() }
  @shown = trial_of(play.current else return, selection.cursor.street(), order)
  interrupt(:trial_began)
  panels.bring_forward(:street)
}

pub fn end() { @shown = none }
