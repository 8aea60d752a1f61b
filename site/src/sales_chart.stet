// A column for each of a branch's recent months. A missing month is a marked gap, and not a zero.
import locale
import ../../share/months
import ../../src/overview { MonthLine }
import ./labels { label_of }
import ./wording

// With thirteen, the latest month can be seen beside the same one a year before.
const months_shown = 13

pub view SalesChart(lines: List<MonthLine>, currency: Str) {
  live traded = lines.filter(line => line.standing is not :not_trading)
  live recent = @traded[max(0, @traded.size - months_shown)..]
  live tallest = @recent.filter_map(line => line.standing.sales()?.units).max() else 0

  <ol class="sales-chart">
    for line in @recent {
      <Column line={line} tallest={max(1, @tallest)} currency={currency}/>
    }
  </ol>
}

view Column(line: MonthLine, tallest: Int, currency: Str) {
  live name = months.full_name(line.month)

  <li>
    if line.standing.sales() is some(sales) {
      <div
        class="column"
        style.height="{100 * sales.units / tallest}%"
        data-tip="{@name}: {wording.money(sales, currency)}"
      >
        <span class="value">{locale.money(sales, currency, compact: true)}</span>
      </div>
    } else {
      <div class="gap" data-tip="{@name}: {label_of(line.standing).title}">
        <span class="value">"Missing"</span>
      </div>
    }
    <small>{months.three_letters(line.month)}<span class="year">" {line.month.year}"</span></small>
  </li>
}
