// Stops a press on a card in the list to review that someone else's change has just moved, since it
// was probably meant for the card that was there before. Stet drops only some such presses.
import calls
import page { Rect }
import time { YearMonth }
import ../../src/returns { Sheet, Version }
import ./own_decisions

const settling_time = 2s

// A branch's id and a month.
type ReturnKey = (Text, YearMonth)

fn key_of(version: Version) -> ReturnKey { (version.branch_id, version.month) }

// When someone else's change last moved each return's card.
var moved_at = Map<ReturnKey, MonotonicTime>()

pub fn check_is_settled(version: Version, name: Str) {
  at = @moved_at.get(key_of(version)) else return
  if Clock.monotonic() - at <= settling_time {
    fail calls.invalid(
      "Someone else's change has just moved {name} here, so nothing was decided. Check that it's the return you meant, and press again."
    )
  }
}

// Goes around the cards, and measures them, since the list alone doesn't say which will move. A
// longer note moves the buttons beside it, and a shorter page may scroll.
pub view WatchedCards(waiting: List<Sheet>, children: view()) {
  var drawn = List<Sheet>()

  task watch {
    restart on waiting

    // Nothing moves when the list first appears. An empty `drawn` doesn't show that, since after
    // Back this view may start over while its old cards are still on the screen.
    is_redrawing = page.exists("#watched-cards")
    if is_redrawing and not is_own_doing(@drawn, waiting) {
      before = places_of(waiting)
      await next_draw()
      after = places_of(waiting)
      now = Clock.monotonic()
      for i, sheet in waiting {
        if has_moved(before[i], after[i]) { @moved_at[key_of(sheet.version)] = now }
      }
    }

    @drawn = waiting
  }

  <div id="watched-cards" class="cards">children()</div>
}

// A card is measured by its last button, which moves whenever any of its buttons does.
pub fn landmark_id(version: Version) -> HtmlName { "return-{version.branch_id}-{version.month}" }

fn places_of(sheets: [Sheet]) -> List<Rect?> {
  sheets.map(sheet => page.rect("#{landmark_id(sheet.version)}"))
}

// A new card counts as moved, since it may be where another was a moment ago. Less than a pixel
// doesn't, since a browser that holds its scroll position only does so that closely.
fn has_moved(before: Rect?, after: Rect?) -> Bool {
  (some(from), some(to)) = (before, after) else return true
  (to.x - from.x).abs() >= 1.0 or (to.y - from.y).abs() >= 1.0
}

// Whether the lists differ only by this page's decisions. One takes its return off the list, and
// changes what's said of it on its branch's other cards.
fn is_own_doing(was: [Sheet], now: [Sheet]) -> Bool {
  decided = Set.of(
    was.filter(sheet => own_decisions.has(sheet.version)).map(sheet => key_of(sheet.version))
  )
  was
      .filter(sheet => not own_decisions.has(sheet.version))
      .map(sheet => leaving_out(decided, sheet))
    == now.map(sheet => leaving_out(decided, sheet))
}

fn leaving_out(decided: Set<ReturnKey>, sheet: Sheet) -> Sheet {
  id = sheet.version.branch_id
  Sheet { ..sheet, benchmarks: sheet.benchmarks.filter(it => not decided.has((id, it.month))) }
}
