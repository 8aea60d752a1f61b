// One branch's return for one month: its form or its figures, and its history.
import editing { Draft }
import locale
import router
import time { YearMonth }
import widgets/toasts
import ../../share/months
import ../../src/returns { Sheet }
import ./decision { DecisionButtons }
import ./labels { Badge, label_of }
import ./layout { Field, Shell }
import ./return_figures { Benchmarks, FiguresSummary }
import ./wording

view ReturnScreen(branch_id: Text, month: YearMonth) at "/branches/{branch_id}/{month}" in Shell {
  live sheet = await Server.returns.sheet(branch_id, month)
  live label = label_of(@sheet.standing, has_return: @sheet.entry is not none)

  <title>"{@sheet.branch_name}, {months.full_name(month)}"</title>
  <hgroup>
    <h1 class="row">{months.full_name(month)}<Badge label={@label}/></h1>
    <p>"Sales return for "<a href="/branches/{branch_id}">{@sheet.branch_name}</a></p>
  </hgroup>
  <div class="with-aside">
    <div class="stack">
      if @label is :outside_dates {
        <p class="alert">
          "The branch's trading dates leave this month out, so its return isn't owed and counts nowhere."
        </p>
      } else if @sheet.history.last() is some(line)
          and line.action is :sent_back(reason) | :reopened(reason) {
        <p class="alert danger">"{line.name} sent this back: {reason}"</p>
      }
      if @sheet.may_hand_in {
        <ReturnForm sheet={@sheet}/>
      } else {
        <ReadOnlyReturn sheet={@sheet}/>
      }
      if @sheet.may_send_back { <DecisionButtons sheet={@sheet} is_on_list={false}/> }
    </div>
    <History sheet={@sheet}/>
  </div>
}

view ReturnForm(sheet: Sheet) {
  var draft = Draft.of(sheet.entry)
  live version = sheet.version
  live typed = @draft.figures.value()

  <form
    class="card"
    edits={edit @draft}
    key={1}
    on.submit={
      await Server.returns.hand_in(@version.branch_id, @version.month, form)
      toasts.show("{months.full_name(@version.month)} is handed in.", kind: :success)
      router.push("/branches/{@version.branch_id}")
    }
  >
    <div class="field-pair">
      <Field
        label="Sales ({sheet.currency})"
        hint="If you were shut all month, enter 0 for both."
        inputmode="decimal"
        autocomplete="off"
        value={edit @draft.figures.sales}
        required
      />
      <Field
        label="Days open"
        hint="At most {sheet.days_traded}."
        inputmode="numeric"
        autocomplete="off"
        value={edit @draft.figures.days_open}
        required
      />
    </div>
    <div>
      if @typed?.per_day() is some(rate) {
        <strong>"That's {wording.money(rate, sheet.currency)} a day."</strong>
      }
      <Benchmarks sheet={sheet} against={@typed}/>
    </div>
    <label>
      "Note (optional)"
      <textarea
        rows="2"
        placeholder="Anything that explains the month"
        value={edit @draft.note}
      ></textarea>
    </label>
    <footer>
      <small class="muted">"You can correct it until it's accepted."</small>
      <button class="primary">
        if sheet.entry is none { "Hand in" } else { "Hand in again" }
      </button>
    </footer>
  </form>
}

view ReadOnlyReturn(sheet: Sheet) {
  if sheet.entry is none {
    <p class="empty">"The branch hasn't handed this in yet."</p>
  } else {
    <div class="card stack"><FiguresSummary sheet={sheet}/></div>
  }
  if sheet.standing is :accepted(_) {
    <p class="muted">
      "These figures are locked. "
      if sheet.is_standing_in {
        "You manage this branch, so another area manager must decide whether to reopen them."
      } else {
        "Only an area manager can reopen them."
      }
    </p>
  }
}

view History(sheet: Sheet) {
  <aside class="stack">
    <h2>"History"</h2>
    if sheet.history.is_empty() { <p class="muted">"Nothing has happened yet."</p> }
    <ol class="list history">
      for i, line in sheet.history.reversed() key i {
        <li>
          <div>
            <p>
              match line.action {
                :handed_in(entry) => {
                  "{line.name} handed in {wording.money(entry.figures.sales, sheet.currency)} for {wording.days(entry.figures.days_open)}"
                  if not entry.note.is_blank() { ": {entry.note}" }
                }
                :accepted => "{line.name} accepted it"
                :sent_back(reason) => "{line.name} sent it back: {reason}"
                :reopened(reason) => "{line.name} reopened it: {reason}"
              }
            </p>
            <small>{locale.date_time(line.at)}</small>
          </div>
        </li>
      }
    </ol>
  </aside>
}
