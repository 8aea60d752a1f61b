// Any two months, compared like for like and then bridged to the full totals.
import icons { Icon }
import router
import time { YearMonth }
import ../../share/months
import ../../src/comparison { Comparison }
import ./absentees { MissingList }
import ./bridge_chart { BridgeChart }
import ./headline { Headline }
import ./layout { Shell }
import ./lines_table { LinesTable }
import ./spreadsheet

view CompareScreen(base: YearMonth? = none, month: YearMonth? = none) at "/compare" in Shell {
  live found = await Server.comparison.compare(base, month)

  <title>"Compare months"</title>
  if @found is some(found) {
    <h1>"{months.full_name(found.later)} against {months.full_name(found.earlier)}"</h1>
    <MonthPicker found={found}/>
    if found.earlier == found.later {
      <p class="empty">"Pick two different months."</p>
    } else if found.lines.is_empty() {
      <div class="empty">
        <p>"No branch was trading in either month."</p>
        <a href="/branches">"Add your branches"</a>
      </div>
    } else {
      <Report found={found}/>
    }
  } else {
    <h1>"Compare months"</h1>
    <div class="empty">
      <p>"There's nothing to compare until you collect returns for two months that have ended."</p>
      <a href="/settings">"Choose the first month to collect"</a>
    </div>
  }
}

view Report(found: Comparison) {
  <Headline found={found}/>
  <div class="with-aside">
    <section>
      <header>
        <h2>"From one total to the other"</h2>
        <button class="ghost small" on.click={spreadsheet.download_bridge(found)}>
          <Icon name={icons.download}/>"Download bridge"
        </button>
      </header>
      <BridgeChart found={found}/>
    </section>
    <section>
      <h2>"Who is missing, largest first"</h2>
      <MissingList absentees={found.absentees} currency={found.currency}/>
    </section>
  </div>
  <section>
    <header>
      <h2>"Branch by branch"</h2>
      <button class="ghost small" on.click={spreadsheet.download_branches(found)}>
        <Icon name={icons.download}/>"Download CSV"
      </button>
    </header>
    <LinesTable found={found}/>
  </section>
}

fn address(base: YearMonth, month: YearMonth) -> Href { "/compare?base={base}&month={month}" }

view MonthPicker(found: Comparison) {
  <div class="row">
    <MonthSelect
      label="Month"
      choices={found.choices}
      picked={found.month}
      on.pick={router.push(address(found.base, value))}
    />
    <span class="muted">"and"</span>
    <MonthSelect
      label="Compared with"
      choices={found.choices}
      picked={found.base}
      on.pick={router.push(address(value, found.month))}
    />
    <Shortcut found={found} months_back={1} label="Month on month"/>
    <Shortcut found={found} months_back={12} label="Year on year"/>
  </div>
}

view MonthSelect(label: Str, choices: List<YearMonth>, picked: YearMonth, on.pick: YearMonth) {
  <select aria-label={label} value={picked} on.change={on.pick(value)}>
    for choice in choices.reversed() key "{choice}" {
      <option value="{choice}">{months.full_name(choice)}</option>
    }
  </select>
}

view Shortcut(found: Comparison, months_back: Int, label: Str) {
  if found.later.plus_months(-months_back) is some(base) and found.choices.has(base) {
    <button
      class="ghost"
      aria-pressed={base == found.earlier}
      on.click={router.push(address(base, found.later))}
    >
      {label}
    </button>
  }
}
