// A comparison branch by branch, with a row for each part of the bridge that a branch is in.
import fields
import locale
import extra/data_table
import ../../share/bridge { Part }
import ../../share/figures { Money, MonthStanding }
import ../../share/like_for_like
import ../../share/pairs { BranchPart }
import ../../share/periods { Period }
import ../../src/comparison { Comparison }
import ./absentees { link_to_missing }
import ./labels { Badge, label_of }
import ./span { span_of }
import ./wording { Blank, Growth }

// What the table sorts by.
data LineRow {
  position: Int,
  name: Text,
  part: Part?,
  earlier: Money?,
  later: Money?,
  effect: Money?,
  growth: F64?,
  growth_per_day: F64?,
}

LineRow is fields.Fields

fn row_for(found: Comparison, position: Int, group: BranchPart) -> LineRow {
  measured = like_for_like.measure(group.lines)
  LineRow {
    position,
    name: group.name,
    part: group.part,
    earlier: sum_if_any(group.lines.filter_map(line => line.earlier.sales())),
    later: sum_if_any(group.lines.filter_map(line => line.later.sales())),
    effect: sum_if_any(group.lines.filter_map(line => found.bridge.effect_of(line))),
    growth: measured?.growth(),
    growth_per_day: measured?.growth_per_day,
  }
}

fn sum_if_any(amounts: [Money]) -> Money? {
  if amounts.is_empty() { none } else { amounts.sum() }
}

pub view LinesTable(found: Comparison) {
  live groups = pairs.by_branch_and_part(found.pairs)
  live rows = List
    .filled_by(@groups.size, position => row_for(found, position, @groups[position]))
    .sorted_by(row => row.name[..])
  live columns = [
    data_table.column("name", "Branch"),
    data_table.column("part", "Part"),
    data_table.column("earlier", found.earlier.short_name()),
    data_table.column("later", found.later.short_name()),
    data_table.column("effect", "In the bridge"),
    data_table.column("growth", "Growth"),
    data_table.column("growth_per_day", "Per day open"),
  ]
  live table = data_table.table(
    @rows,
    row => "{row.name}, {row.part?.name else "neither"}",
    @columns,
    default_sort: span_of(found).sorted_by,
  )

  <data_table.Table table={@table} label="Branch by branch" class="by-branch">
    view cell(row, field) {
      group = @groups.get(row.position) else return
      match field {
        "name" => <a href="/branches/{group.branch_id}">{group.name}</a>
        "part" => <PartCell group={group} found={found}/>
        "earlier" => <SalesCell branch_id={group.branch_id} held={group.earlier} found={found}/>
        "later" => <SalesCell branch_id={group.branch_id} held={group.later} found={found}/>
        "effect" => if row.effect is some(effect) {
          {wording.signed_money(effect, found.currency)}
        } else {
          <Blank/>
        }
        "growth" => <Growth fraction={row.growth}/>
        else => <Growth fraction={row.growth_per_day}/>
      }
    }
  </data_table.Table>
  if @table.page_count > 1 { <data_table.Footer table={@table}/> }
}

view PartCell(group: BranchPart, found: Comparison) {
  <span>
    "{wording.part_title(group.part, found)} "
    if group.lines.first_where(line => line.has_part_month())?.shortfall is some(why) {
      <small class="muted">
        match why {
          :opened(day) => "opened {locale.date(day)}"
          :closed(day) => "closed {locale.date(day)}"
        }
      </small>
    }
  </span>
}

view SalesCell(branch_id: Str, held: List<MonthStanding>, found: Comparison) {
  for i, alike in by_status(held) key i {
    <div class="months-alike">
      <Sales branch_id={branch_id} alike={alike} currency={found.currency}/>
      if span_of(found).names_months {
        runs = periods.runs_of(alike.map(it => it.month))
        <small class="muted months">" {runs.map(run => run.short_name()).join(", ")}"</small>
      }
    </div>
  }
}

fn by_status(held: [MonthStanding]) -> List<List<MonthStanding>> {
  var found = Map<Text, List<MonthStanding>>()
  for it in held {
    found.get_or_insert(label_of(it.standing).title, []).push(it)
  }

  found.values()
}

// These months all have the same status.
view Sales(branch_id: Str, alike: List<MonthStanding>, currency: Str) {
  live accepted = alike.filter_map(it => it.standing.figures())

  (some(first), some(last)) = (alike.first(), alike.last()) else return

  match first.standing {
    :accepted(_) => <span>
      "{wording.money(@accepted.sum(it => Money(it.sales)), currency)} "
      <small class="muted">{wording.days(@accepted.sum(it => Int(it.days_open)))}</small>
    </span>
    :missing(_) => <a
      class="badge-link"
      href={link_to_missing(branch_id, Period { first: first.month, last: last.month })}
    >
      <Badge label={label_of(first.standing)}/>
    </a>
    :not_trading => <span class="muted">{label_of(first.standing).title}</span>
  }
}
