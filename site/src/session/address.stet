// The address says which puzzle is open, so that Back works and any puzzle can be sent as a link.
import router
import ../rules/levels { PuzzleId }

pub live requested = PuzzleId.from_code(router.query("puzzle") else "")

pub fn open(id: PuzzleId) { router.push(link_to(id)) }

pub fn open_without_scrolling(id: PuzzleId) { router.step(link_to(id)) }

// Back passes over the address that this replaces.
pub fn redirect(id: PuzzleId) { router.replace(link_to(id)) }

fn link_to(id: PuzzleId) -> Href { "?puzzle={id.code()}" }
