// Two periods month by month, with a link to each pair's own comparison.
import fields
import extra/data_table
import ../../share/bridge { Total }
import ../../share/months
import ../../share/periods { Pick }
import ../../src/comparison { Comparison }
import ./period_picker { address }
import ./wording { Amount, Growth }

data PairRow { position: Int, title: Text }
PairRow is fields.Fields

pub view PairsTable(found: Comparison) {
  live rows = List.filled_by(found.pairs.size, position => {
    pair = found.pairs[position]
    PairRow {
      position,
      title: "{months.short_name(pair.later)} against {months.short_name(pair.earlier)}",
    }
  })

  live columns = [
    data_table.column("title", "Months", sortable: false),
    data_table.column("earlier", "Earlier total", numeric: true, has_data: false),
    data_table.column("later", "Later total", numeric: true, has_data: false),
    data_table.column("growth", "Like for like", numeric: true, has_data: false),
  ]
  live table = data_table.table(@rows, row => row.title, @columns)

  <data_table.Table table={@table} label="Month by month" class="by-month">
    view cell(row, field) {
      pair = found.pairs.get(row.position) else return
      match field {
        "title" => <a href={address(Pick { base: pair.earlier, month: pair.later })}>{row.title}</a>
        "earlier" => <TotalCell total={pair.bridge.earlier} currency={found.currency}/>
        "later" => <TotalCell total={pair.bridge.later} currency={found.currency}/>
        else => <Growth fraction={pair.like_for_like?.growth()}/>
      }
    }
  </data_table.Table>
}

view TotalCell(total: Total, currency: Str) {
  <span>
    <Amount amount={total.sales} currency={currency}/>
    if total.missing > 0 {
      <small class="warning">" {wording.returns(total.missing)} missing"</small>
    }
  </span>
}
