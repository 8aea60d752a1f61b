// One branch: what it owes, how it has been trading, and all of its returns.
import icons { Icon }
import locale
import ../../share/months
import ../../src/branches { ListedBranch }
import ../../src/overview { Overview }
import ./branch_form { EditBranchDialog }
import ./labels { Badge, label_of }
import ./layout { Shell }
import ./months_table { MonthsTable }
import ./sales_chart { SalesChart }

view BranchScreen(id: Text) at "/branches/{id}" in Shell {
  live found = await Server.overview.of_branch(id)
  var is_editing = false

  <title>{@found.branch.details.name}</title>
  <header>
    <Heading branch={@found.branch}/>
    if @found.may_edit {
      <button on.click={@is_editing = true}><Icon name={icons.pencil}/>"Edit branch"</button>
    }
  </header>
  if @found.may_hand_in { <ToHandIn found={@found}/> }
  if @found.months.any(line => line.standing is :accepted(_)) {
    <section>
      <h2>"Accepted sales"</h2><SalesChart lines={@found.months} currency={@found.currency}/>
    </section>
  }
  <section><h2>"Returns"</h2><MonthsTable found={@found}/></section>
  if @is_editing {
    <EditBranchDialog branch={@found.branch} on.close={@is_editing = false}/>
  }
}

view Heading(branch: ListedBranch) {
  <hgroup>
    <h1>{branch.details.name}</h1>
    <p>
      if not branch.managers.is_empty() { "Managed by {locale.list(branch.managers)}. " }
      "Trading from {locale.date(branch.details.opened)}"
      if branch.details.closed is some(last_day) { " to {locale.date(last_day)}" }
      "."
    </p>
  </hgroup>
}

view ToHandIn(found: Overview) {
  live owed = found.months.filter(line => line.standing.is_owed()).reversed()

  if @owed.is_empty() {
    <p class="alert success">"You're up to date. There's nothing to hand in."</p>
  } else {
    <div class="card stack to-hand-in">
      <h2>"{@owed.size.with_noun("return", "returns")} to hand in"</h2>
      <ul class="list">
        for i, line in @owed {
          name = months.full_name(line.month)
          <li>
            <div class="row"><b>{name}</b><Badge label={label_of(line.standing)}/></div>
            <a
              class="button"
              class.primary={i == 0}
              aria-label="Fill in {name}"
              href="/branches/{found.branch.id}/{line.month}"
            >
              "Fill in"
            </a>
          </li>
        }
      </ul>
    </div>
  }
}
