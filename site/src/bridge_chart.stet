// The bridge, drawn as a statement with a bar beside each amount.
import locale
import ../../share/bridge { Line, Step }
import ../../share/figures { Money }
import ../../share/pairs { all_lines }
import ../../share/periods { Period }
import ../../src/comparison { Comparison }
import ./span { span_of }
import ./waterfall { Bar }
import ./wording { Blank }

pub view BridgeChart(found: Comparison) {
  if found.bridge.earlier.sales is some(start) and found.bridge.later.sales is some(end) {
    bars = waterfall.lay_out(start, found.bridge.steps.map(step => step.amount))
    <ol class="bridge" class.cut={bars.is_cut}>
      <TotalRow period={found.earlier} sales={start} bar={bars.start} currency={found.currency}/>
      for i, step in found.bridge.steps {
        <StepRow found={found} step={step} bar={bars.steps[i]}/>
      }
      <TotalRow period={found.later} sales={end} bar={bars.end} currency={found.currency}/>
    </ol>
    <Footnote found={found} difference={end - start} is_cut={bars.is_cut}/>
  } else {
    <p class="empty">{wording.no_bridge(span_of(found))}</p>
  }
}

view TotalRow(period: Period, sales: Money, bar: Bar, currency: Str) {
  <li class="total">
    <div><b>"{period.full_name()} accepted"</b></div>
    <Track bar={bar} kind="level"/>
    <span class="amount">{wording.money(sales, currency)}</span>
  </li>
}

view StepRow(found: Comparison, step: Step, bar: Bar) {
  live names = names_of(all_lines(found.pairs).filter(line => line.part() == step.part))

  <li>
    <div>
      <b>{wording.part_title(step.part, found)}</b>
      <small>
        if step.branch_count == 0 {
          "None in the totals"
        } else {
          {wording.part_caption(step.part, @names, found)}
        }
      </small>
    </div>
    <Track bar={bar} kind={bar_kind(step)}/>
    <span class="amount">
      if step.branch_count == 0 {
        <Blank/>
      } else {
        {wording.signed_money(step.amount, found.currency)}
      }
    </span>
  </li>
}

// Missing returns are neither gains nor losses, so they get a look of their own.
fn bar_kind(step: Step) -> Literal {
  if step.branch_count == 0 { return "unused" }
  if step.part is :missing_earlier | :missing_later { return "unknown" }
  if step.amount < 0 { "loss" } else { "gain" }
}

view Track(bar: Bar, kind: Literal) {
  <div class="track" aria-hidden="true">
    <div class="joint" style.left="{bar.to.round_to(1)}%"></div>
    <div
      class="bar {kind}"
      style.left="{min(bar.from, bar.to).round_to(1)}%"
      style.width="{(bar.to - bar.from).abs().round_to(1)}%"
    ></div>
  </div>
}

view Footnote(found: Comparison, difference: Money, is_cut: Bool) {
  live span = span_of(found)
  live outside = all_lines(found.pairs).filter(line => line.part() is none)
  live partial = all_lines(found.pairs).filter(line => line.has_part_month())

  <p class="muted footnote">
    "The parts add up to {wording.signed_money(difference, found.currency)}, the difference between the two totals."
    if not @partial.is_empty() { " {wording.part_month_note(@span, names_of(@partial))}" }
    if not @outside.is_empty() { " {wording.neither_total_note(@span, names_of(@outside))}" }
    if is_cut { " The scale doesn't start at zero." }
  </p>
}

fn names_of(lines: [Line]) -> Text {
  names = Map.of(lines, line => (line.branch_id, line.name)).values()
  if names.size > 3 { wording.branches(names.size) } else { locale.list(names.sorted()) }
}
