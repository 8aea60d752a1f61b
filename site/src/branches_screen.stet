// Every branch that the user may see.
import fields
import icons { Icon }
import locale
import time { Date }
import extra/data_table
import ../../share/months
import ../../src/account
import ../../src/branches { ListedBranch }
import ./branch_form { NewBranchDialog }
import ./layout { Shell }
import ./returns_strip { Legend, ReturnsStrip }

view BranchesScreen() at "/branches" in Shell {
  live listed = await Server.branches.list()
  live me = await Server.account.me()
  var is_adding = false

  <title>"Branches"</title>
  <header>
    <h1>"Branches"</h1>
    if @me.is_area_manager {
      <button class="primary" on.click={@is_adding = true}>
        <Icon name={icons.plus}/>"Add branch"
      </button>
    }
  </header>
  if not @listed.is_empty() {
    <BranchTable listed={@listed}/>
    <Legend/>
  } else if @me.is_area_manager {
    <div class="empty">
      <p>"There are no branches yet."</p>
      <p><a href="/people">"Invite their managers"</a>", and then add each branch here."</p>
    </div>
  } else {
    <p class="empty">"You don't manage a branch yet. Your area manager can give you one."</p>
  }
  if @is_adding { <NewBranchDialog on.close={@is_adding = false}/> }
}

data BranchRow { id: Text, name: Text, managers: Text, opened: Date, closed: Date? }
BranchRow is fields.Fields

fn row_for(branch: ListedBranch) -> BranchRow {
  branches.Details { name, opened, closed, .. } = branch.details
  BranchRow { id: branch.id, name, managers: branch.managers.join(", "), opened, closed }
}

fn strip_heading(listed: [ListedBranch]) -> Text {
  branch = listed.first() else return "Returns"
  [oldest, .., newest] = branch.recent else return "Returns"
  "Returns, {months.short_name(oldest.month)} to {months.short_name(newest.month)}"
}

view BranchTable(listed: List<ListedBranch>) {
  live columns = [
    data_table.column("name", "Branch"),
    data_table.column("managers", "Managed by"),
    data_table.column("opened", "Opened"),
    data_table.column("closed", "Closed"),
    data_table.column("recent", strip_heading(listed), has_data: false),
  ]
  live table = data_table.table(listed.map(row_for), row => row.id, @columns, default_sort: "name")

  if listed.size > 12 { <data_table.Search table={@table}/> }
  <data_table.Table table={@table} label="All branches">
    view cell(row, field) {
      match field {
        "name" => <a class="row-link" href="/branches/{row.id}">{row.name}</a>
        "managers" if row.managers.is_empty() => <span class="badge warning">"No manager"</span>
        "opened" => "{locale.date(row.opened)}"
        "closed" => if row.closed is some(day) { "{locale.date(day)}" }
        "recent" => <ReturnsStrip
          recent={listed.first_where(it => it.id == row.id)?.recent else []}
        />
        else => "{@table.cell_text(row, field)}"
      }
    }
  </data_table.Table>
  if @table.page_count > 1 { <data_table.Footer table={@table}/> }
}
