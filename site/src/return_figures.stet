// A return's figures, set beside the branch's earlier months so that a slip stands out.
import ../../share/figures { Figures }
import ../../share/months
import ../../src/returns { Benchmark, Sheet }
import ./wording { Amount, Growth }

// Sales per day that move by more than this are worth a second look.
const large_swing_percent = 30

// This doesn't divide, so any rise from zero is large, though it has no percentage.
fn is_large_swing(benchmark: Benchmark, against: Figures?) -> Bool {
  (some(then), some(now)) = (benchmark.figures?.per_day(), against?.per_day()) else return false
  (now - then).abs() * 100 > then * large_swing_percent
}

// Whether its summary is marked "Large swing", against either benchmark.
pub fn has_large_swing(sheet: Sheet) -> Bool {
  sheet.benchmarks.any(benchmark => is_large_swing(benchmark, sheet.entry?.figures))
}

pub view FiguresSummary(sheet: Sheet) {
  entry = sheet.entry else return

  <dl class="figures">
    <div><dt>"Sales"</dt><dd>{wording.money(entry.figures.sales, sheet.currency)}</dd></div>
    <div><dt>"Days open"</dt><dd>"{entry.figures.days_open}"</dd></div>
    <div>
      <dt>"Per day"</dt>
      <dd><Amount amount={entry.figures.per_day()} currency={sheet.currency}/></dd>
    </div>
  </dl>
  if not entry.note.is_blank() { <blockquote>{entry.note}</blockquote> }
  <Benchmarks sheet={sheet} against={entry.figures}/>
}

pub view Benchmarks(sheet: Sheet, against: Figures?) {
  if sheet.benchmarks.is_empty() { return }
  <ul class="benchmarks">
    for benchmark in sheet.benchmarks {
      <BenchmarkLine benchmark={benchmark} against={against} currency={sheet.currency}/>
    }
  </ul>
}

view BenchmarkLine(benchmark: Benchmark, against: Figures?, currency: Str) {
  live caveat = if benchmark.is_waiting { " (waiting for review)" } else { "" }

  <li>
    <span class="muted">"{months.short_name(benchmark.month)}: "</span>
    if benchmark.figures?.per_day() is some(rate_then) {
      "{wording.money(rate_then, currency)} a day{@caveat}"
      if against?.per_day() is some(rate) and figures.growth(rate_then, rate) is some(change) {
        ", so this is " <Growth fraction={change}/>
      }
      if is_large_swing(benchmark, against) { " " <span class="badge warning">"Large swing"</span> }
    } else if benchmark.figures is not none {
      "shut all month{@caveat}"
    } else {
      "no accepted return"
    }
  </li>
}
