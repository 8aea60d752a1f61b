// A return's figures, set beside the branch's earlier months so that a slip stands out.
import ../../share/figures { Figures, MonthStanding }
import ../../share/months
import ../../src/returns { Sheet }
import ./wording { Amount, Growth }

// Sales per day that move by more than this fraction are worth a second look.
const large_swing = 0.3

// The change in sales per day since the benchmark, if there's a fraction for it.
fn swing(benchmark: MonthStanding, against: Figures?) -> F64? {
  figures.growth(try benchmark.standing.figures()?.per_day(), try against?.per_day())
}

fn is_large(change: F64) -> Bool { change.abs() > large_swing }

// Whether its summary is marked "Large swing", against either benchmark.
pub fn has_large_swing(sheet: Sheet) -> Bool {
  sheet.benchmarks.filter_map(benchmark => swing(benchmark, sheet.entry?.figures)).any(is_large)
}

pub view FiguresSummary(sheet: Sheet) {
  entry = sheet.entry else return

  <dl class="figures">
    <div><dt>"Sales"</dt><dd>{wording.money(entry.figures.sales, sheet.currency)}</dd></div>
    <div><dt>"Days open"</dt><dd>"{entry.figures.days_open}"</dd></div>
    <div>
      <dt>"Per day"</dt>
      <dd><Amount amount={entry.figures.per_day()} currency={sheet.currency}/></dd>
    </div>
  </dl>
  if not entry.note.is_blank() { <blockquote>{entry.note}</blockquote> }
  <Benchmarks sheet={sheet} against={entry.figures}/>
}

pub view Benchmarks(sheet: Sheet, against: Figures?) {
  if sheet.benchmarks.is_empty() { return }
  <ul class="benchmarks">
    for benchmark in sheet.benchmarks {
      <Benchmark benchmark={benchmark} against={against} currency={sheet.currency}/>
    }
  </ul>
}

view Benchmark(benchmark: MonthStanding, against: Figures?, currency: Str) {
  <li>
    <span class="muted">"{months.short_name(benchmark.month)}: "</span>
    if benchmark.standing.figures()?.per_day() is some(rate_then) {
      "{wording.money(rate_then, currency)} a day"
      if swing(benchmark, against) is some(change) {
        ", so this is " <Growth fraction={change}/>
        if is_large(change) { " " <span class="badge warning">"Large swing"</span> }
      }
    } else if benchmark.standing is :accepted(_) {
      "shut all month"
    } else {
      "no accepted return"
    }
  </li>
}
