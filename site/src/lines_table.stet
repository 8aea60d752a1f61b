// A comparison branch by branch, with the part of the bridge that each is in.
import fields
import locale
import time { YearMonth }
import extra/data_table
import ../../share/bridge { Line, Part }
import ../../share/figures { Money, Standing }
import ../../share/like_for_like
import ../../share/pairs { all_lines }
import ../../src/comparison { Comparison }
import ./bridge_chart { part_title }
import ./wording { Blank, Growth, StandingBadge }

// What the table sorts by.
data LineRow {
  position: Int,
  name: Text,
  part: Part?,
  earlier: Money?,
  later: Money?,
  effect: Money?,
  growth: F64?,
  growth_per_day: F64?,
}

LineRow is fields.Fields

fn row_for(found: Comparison, position: Int, line: Line) -> LineRow {
  measured = like_for_like.measure([line])
  LineRow {
    position,
    name: line.name,
    part: line.part(),
    earlier: line.earlier.sales(),
    later: line.later.sales(),
    effect: found.bridge.effect_of(line),
    growth: measured?.growth(),
    growth_per_day: measured?.growth_per_day,
  }
}

pub view LinesTable(found: Comparison) {
  live lines = all_lines(found.pairs)
  live rows = List
    .filled_by(@lines.size, position => row_for(found, position, @lines[position]))
    .sorted_by(row => row.name[..])
  live columns = [
    data_table.column("name", "Branch"),
    data_table.column("part", "Part"),
    data_table.column("earlier", found.earlier.short_name()),
    data_table.column("later", found.later.short_name()),
    data_table.column("effect", "In the bridge"),
    data_table.column("growth", "Growth"),
    data_table.column("growth_per_day", "Per day open"),
  ]
  live table = data_table.table(@rows, row => row.name, @columns, default_sort: "part")

  <data_table.Table table={@table} label="Branch by branch">
    view cell(row, field) {
      line = @lines.get(row.position) else return
      match field {
        "name" => <a href="/branches/{line.branch_id}">{line.name}</a>
        "part" => <PartCell line={line} found={found}/>
        "earlier" => <SalesCell
          line={line}
          month={found.earlier.last}
          standing={line.earlier}
          currency={found.currency}
        />
        "later" => <SalesCell
          line={line}
          month={found.later.last}
          standing={line.later}
          currency={found.currency}
        />
        "effect" => if row.effect is some(effect) {
          {wording.signed_money(effect, found.currency)}
        } else {
          <Blank/>
        }
        "growth" => <Growth fraction={row.growth}/>
        else => <Growth fraction={row.growth_per_day}/>
      }
    }
  </data_table.Table>
  if @table.page_count > 1 { <data_table.Footer table={@table}/> }
}

view PartCell(line: Line, found: Comparison) {
  <span>
    "{part_title(line.part(), found)} "
    if line.has_part_month() and line.shortfall is some(why) {
      <small class="muted">
        match why {
          :opened(day) => "opened {locale.date(day)}"
          :closed(day) => "closed {locale.date(day)}"
        }
      </small>
    }
  </span>
}

view SalesCell(line: Line, month: YearMonth, standing: Standing, currency: Str) {
  match standing {
    :accepted(accepted) => <span>
      "{wording.money(accepted.sales, currency)} "
      <small class="muted">{wording.days(accepted.days_open)}</small>
    </span>
    :missing(_) => <a class="badge-link" href="/branches/{line.branch_id}/{month}">
      <StandingBadge standing={standing}/>
    </a>
    :not_trading => <span class="muted">{wording.standing_title(standing)}</span>
  }
}
