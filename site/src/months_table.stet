// A branch's returns, newest first.
import fields
import time { Date }
import extra/data_table
import ../../share/figures { Money }
import ../../share/months
import ../../src/overview { MonthLine, Overview }
import ./labels { Badge, Label, label_of }
import ./wording { Amount, Blank }

// What the table sorts by.
data MonthRow { start: Date, status: Text, sales: Money?, days_open: Int?, per_day: Money? }
MonthRow is fields.Fields

fn label_for(line: MonthLine) -> Label {
  label_of(line.standing, has_return: line.figures is not none)
}

fn row_for(line: MonthLine) -> MonthRow {
  MonthRow {
    start: line.month.first_day(),
    status: label_for(line).title,
    sales: line.figures.map(it => Money(it.sales)),
    days_open: line.figures.map(it => Int(it.days_open)),
    per_day: line.figures?.per_day(),
  }
}

pub view MonthsTable(found: Overview) {
  live columns = [
    data_table.column("start", "Month"),
    data_table.column("status", "Status", cell_class: "card-top"),
    data_table.column("sales", "Sales"),
    data_table.column("days_open", "Days open"),
    data_table.column("per_day", "Per day"),
  ]
  live table = data_table.table(
    found.months.map(row_for),
    row => "{row.start}",
    @columns,
    default_sort: "-start",
  )

  <data_table.Table table={@table} label="Returns" empty="No return has fallen due yet.">
    view cell(row, field) {
      line = found.months.first_where(it => it.month == row.start.year_month()) else return
      match field {
        "start" => <a class="row-link" href="/branches/{found.branch.id}/{line.month}">
          {months.full_name(line.month)}
        </a>
        "status" => <Badge label={label_for(line)}/>
        "sales" => <Amount amount={row.sales} currency={found.currency}/>
        "days_open" => if row.days_open is some(days) { "{days}" } else { <Blank/> }
        else => <Amount amount={row.per_day} currency={found.currency}/>
      }
    }
  </data_table.Table>
  if @table.page_count > 1 { <data_table.Footer table={@table}/> }
}
