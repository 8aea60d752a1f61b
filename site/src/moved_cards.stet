// Stops a press on a card in the list to review that someone else's change has just moved, since it
// was probably meant for the card that was there before. Stet drops only some such presses.
import calls
import page { Rect }
import time { YearMonth }
import ../../src/returns { Sheet, Version }

const settling_time = 2s

// When someone else's change last moved each card, by its marker.
var moved_at = Map<Text, MonotonicTime>()
var own_decisions = Set<Version>()

// The id of a card's last button, which moves whenever any of its buttons does.
pub fn marker(branch_id: Str, month: YearMonth) -> HtmlName { "return-{branch_id}-{month}" }

fn marker_of(sheet: Sheet) -> Text { "{marker(sheet.version.branch_id, sheet.version.month)}" }
fn is_list_drawn() -> Bool { page.exists(".cards") }

pub fn check_is_settled(sheet: Sheet, name: Str) {
  at = @moved_at.get(marker_of(sheet)) else return
  if is_list_drawn() and Clock.monotonic() - at <= settling_time {
    fail calls.invalid(
      "Someone else's change has just moved {name} here, so nothing was decided. Check that it's the return you meant, and press again."
    )
  }
}

// Call this once they're saved, so that the cards that close the gap can be pressed at once.
pub fn note_own_decisions(versions: [Version]) {
  for version in versions { @own_decisions.add(version) }
}

// The cards are measured, since the list alone doesn't say which will move. A longer note moves the
// buttons beside it, and a shorter page may scroll.
pub view MoveWatcher(waiting: List<Sheet>) {
  var drawn = List<Sheet>()

  task watch {
    restart on waiting

    // After Back, this view may start over while the old cards are still on the screen.
    if is_list_drawn() and not is_own_doing(@drawn, waiting) {
      before = places_of(waiting)
      await next_draw()
      after = places_of(waiting)
      now = Clock.monotonic()
      for i, sheet in waiting {
        if has_moved(before[i], after[i]) { @moved_at[marker_of(sheet)] = now }
      }
    }

    @drawn = waiting
  }
}

fn places_of(sheets: [Sheet]) -> List<Rect?> {
  sheets.map(sheet => page.rect("#{marker_of(sheet)}"))
}

// A new card counts as moved, since it may be where another was a moment ago. Less than a pixel
// doesn't, since a browser that holds its scroll position only does so that closely.
fn has_moved(before: Rect?, after: Rect?) -> Bool {
  (some(from), some(to)) = (before, after) else return true
  (to.x - from.x).abs() >= 1.0 or (to.y - from.y).abs() >= 1.0
}

// Whether the lists differ only by this page's decisions. One takes its return off the list, and
// changes what's said of it on its branch's other cards.
fn is_own_doing(was: [Sheet], now: [Sheet]) -> Bool {
  own = @own_decisions
  decided = Set.of(was.filter(sheet => own.has(sheet.version)).map(marker_of))
  was.filter(sheet => not own.has(sheet.version)).map(sheet => leaving_out(decided, sheet))
    == now.map(sheet => leaving_out(decided, sheet))
}

fn leaving_out(decided: Set<Text>, sheet: Sheet) -> Sheet {
  id = sheet.version.branch_id
  Sheet {
    ..sheet,
    benchmarks: sheet.benchmarks.filter(it => not decided.has(marker(id, it.month))),
  }
}
