// Picking what to compare. The address keeps the pick.
import router
import time { YearMonth }
import ../../share/months
import ../../share/periods { Pick, Refusal }
import ../../share/shortcuts { Shortcut }
import ../../src/comparison { Answer }

pub fn address(pick: Pick) -> Href {
  if pick.length == 1 { return "/compare?base={pick.base}&month={pick.month}" }
  "/compare?base={pick.base}&month={pick.month}&length={pick.length}"
}

pub fn reason_for(refusal: Refusal, pick: Pick) -> Text {
  match refusal {
    :bad_length => "Pick a length from 1 to {periods.max_length} months."
    :not_due(month) => "There are no returns for {months.full_name(month)}, as it isn't due."
    :overlap(_) if pick.length == 1 => "Pick two different months."
    :overlap(in_both) => "Both periods hold {in_both.full_name()}. Pick two that share no month."
  }
}

pub view PeriodPicker(answer: Answer) {
  <div class="row">
    <LengthSelect
      picked={answer.pick.length}
      on.pick={router.push(address(Pick { ..answer.pick, length: value }))}
    />
    if answer.pick.length != 1 { <span class="muted">"to"</span> }
    <MonthSelect
      label="Month"
      choices={answer.choices}
      picked={answer.pick.month}
      on.pick={router.push(address(Pick { ..answer.pick, month: value }))}
    />
    <span class="muted">"and"</span>
    <MonthSelect
      label="Compared with"
      choices={answer.choices}
      picked={answer.pick.base}
      on.pick={router.push(address(Pick { ..answer.pick, base: value }))}
    />
    <div class="row">
      for shortcut in Shortcut.all { <ShortcutButton answer={answer} shortcut={shortcut}/> }
    </div>
  </div>
}

view LengthSelect(picked: Int, on.pick: Int) {
  <select aria-label="Length" value={picked} on.change={on.pick(value)}>
    if not 1 <= picked <= periods.max_length {
      <option value="{picked}" disabled>"Length"</option>
    }
    for length in 1..=periods.max_length {
      <option value="{length}">{length.with_noun("month", "months")}</option>
    }
  </select>
}

view MonthSelect(label: Str, choices: List<YearMonth>, picked: YearMonth, on.pick: YearMonth) {
  <select aria-label={label} value={picked} on.change={on.pick(value)}>
    if not choices.has(picked) {
      <option value="{picked}" disabled>{months.full_name(picked)}</option>
    }
    for choice in choices.reversed() key "{choice}" {
      <option value="{choice}">{months.full_name(choice)}</option>
    }
  </select>
}

view ShortcutButton(answer: Answer, shortcut: Shortcut) {
  live last = max(answer.pick.base, answer.pick.month)
  live offer = shortcut.pick(@last, answer.year_start)

  if @offer is some(offer) and offer.is_allowed(answer.choices) {
    <button
      class="ghost"
      aria-pressed={
        offer.length == answer.pick.length
          and offer.base == min(answer.pick.base, answer.pick.month)
      }
      on.click={router.push(address(offer))}
    >
      {shortcut.label}
    </button>
  }
}
