// A phone has room for one panel with the board, and these buttons choose it.
import ../session/panels { Panel }
import ./orders

pub view Switcher() {
  <div class="segmented switcher" role="group" aria-label="Under the board">
    for panel in Panel.all {
      <button aria-pressed={panel == panels.in_front} on.click={choose(panel)}>
        {panel.title}
      </button>
    }
  </div>
}

// A worksheet that's open behind another panel is brought back, and not closed.
fn choose(panel: Panel) {
  if panel != :orders { return panels.bring_forward(panel) }
  if panels.in_front == :orders { orders.close() } else { orders.open() }
}
