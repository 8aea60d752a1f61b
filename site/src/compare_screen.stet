// Any two periods, compared like for like and then bridged to the full totals.
import icons { Icon }
import time { YearMonth }
import ../../share/pairs { all_lines }
import ../../src/comparison { Comparison }
import ./absentees { MissingList }
import ./bridge_chart { BridgeChart }
import ./headline { Headline }
import ./layout { Shell }
import ./lines_table { LinesTable }
import ./pairs_table { PairsTable }
import ./period_picker { PeriodPicker, reason_for }
import ./span { span_of }
import ./spreadsheet
import ./wording

view CompareScreen(
  base: YearMonth? = none,
  month: YearMonth? = none,
  length: Int = 1,
) at "/compare" in Shell {
  live answer = await Server.comparison.compare(base, month, length)

  <title>"Compare months"</title>
  if @answer is some(answer) {
    <h1>
      match answer.outcome {
        :compared(found) => "{found.later.full_name()} against {found.earlier.full_name()}"
        :refused(_) => "Compare months"
      }
    </h1>
    <PeriodPicker answer={answer}/>
    match answer.outcome {
      :refused(why) => <p class="empty" role="status">{reason_for(why, answer.pick)}</p>
      :compared(found) if all_lines(found.pairs).is_empty() => <div class="empty">
        <p>{wording.no_trading(span_of(found))}</p>
        <a href="/branches">"Add your branches"</a>
      </div>
      :compared(found) => <Report found={found}/>
    }
  } else {
    <h1>"Compare months"</h1>
    <div class="empty">
      <p>"There's nothing to compare until you collect returns for two months that have ended."</p>
      <a href="/settings">"Choose the first month to collect"</a>
    </div>
  }
}

view Report(found: Comparison) {
  live span = span_of(found)

  <Headline found={found}/>
  <div class="with-aside">
    <section>
      <header>
        <h2>"From one total to the other"</h2>
        <button class="ghost small" on.click={spreadsheet.download_bridge(found)}>
          <Icon name={icons.download}/>"Download bridge"
        </button>
      </header>
      <BridgeChart found={found}/>
    </section>
    <section>
      <h2>"Who is missing, largest first"</h2>
      <MissingList
        absentees={found.absentees}
        currency={found.currency}
        can_show_all={@span.can_show_all}
      />
    </section>
  </div>
  if @span.lists_pairs {
    <section>
      <h2>"Month by month"</h2><PairsTable found={found}/>
    </section>
  }
  <section>
    <header>
      <h2>"Branch by branch"</h2>
      <button class="ghost small" on.click={spreadsheet.download_branches(found)}>
        <Icon name={icons.download}/>"Download CSV"
      </button>
    </header>
    <LinesTable found={found}/>
  </section>
}
