// The pieces of a list of missing branches.
import ../../share/figures { Gap, Standing }
import ../../share/months
import ../../share/periods { Period }
import ../../src/absence { Absentee }
import ./labels { label_of }
import ./wording

// Without these, a branch that's years behind or the first day of a month would fill the screen.
const max_gaps_shown = 3
const max_branches_shown = 4

// One missing month leads to its return, and several lead to their branch.
pub fn link_to_missing(branch_id: Str, missing: Period) -> Href {
  if missing.is_one_month() { return "/branches/{branch_id}/{missing.first}" }
  "/branches/{branch_id}"
}

view GapBadge(branch_id: Str, run: Period, standing: Standing) {
  label = label_of(standing)

  <a class="badge {label.tone}" href={link_to_missing(branch_id, run)}>
    "{run.short_name()} {label.title.lower_ascii()}"
  </a>
}

// The latest gaps, one by one.
pub view Gaps(absentee: Absentee) {
  live hidden = max(0, absentee.gaps.size - max_gaps_shown)

  <div class="gaps">
    for gap in absentee.gaps[@hidden..].reversed() {
      run = Period { first: gap.month, last: gap.month }
      <GapBadge branch_id={absentee.branch_id} run={run} standing={gap.standing}/>
    }
    if @hidden > 0 {
      <a class="badge" href="/branches/{absentee.branch_id}">"{@hidden} more"</a>
    }
  </div>
}

// Leaves no gap out, but gives consecutive months with the same status one badge.
view RunsOfGaps(absentee: Absentee) {
  <div class="gaps runs">
    for gap in Gap.all {
      standing = Standing.missing(gap)
      alike = absentee.gaps.filter(it => it.standing == standing)
      for run in periods.runs_of(alike.map(it => it.month)).reversed() key "{run.first}" {
        <GapBadge branch_id={absentee.branch_id} run={run} standing={standing}/>
      }
    }
  </div>
}

// The bar is in proportion to the branch at the `top` of the list.
pub view LastSales(absentee: Absentee, top: Absentee, currency: Str) {
  <div class="last-sales">
    if absentee.last is some(last) and top.last is some(largest) {
      <b>{wording.money(last.sales, currency)}</b>
      <div
        class="weight"
        style.width="{100 * last.sales.units / max(1, largest.sales.units)}%"
      ></div>
      <small>"Last accepted, {months.short_name(last.month)}"</small>
    } else {
      <b>"Size unknown"</b>
      <small>"No open month accepted"</small>
    }
  </div>
}

// The branches that a comparison is missing.
pub view MissingList(absentees: List<Absentee>, currency: Str, can_show_all: Bool) {
  var wants_all = false
  live extra = max(0, absentees.size - max_branches_shown)
  live hidden = if can_show_all and @wants_all { 0 } else { @extra }

  if absentees.is_empty() { <p class="empty">"Nobody. Both totals are complete."</p> }
  <ol class="ranking">
    for absentee in absentees[..absentees.size - @hidden] {
      <li>
        <div class="who">
          <h3><a href="/branches/{absentee.branch_id}">{absentee.name}</a></h3>
          if absentee.gaps.size <= max_gaps_shown {
            <Gaps absentee={absentee}/>
          } else {
            <RunsOfGaps absentee={absentee}/>
          }
        </div>
        <LastSales absentee={absentee} top={absentees.first() else absentee} currency={currency}/>
      </li>
    }
  </ol>
  if @extra > 0 and can_show_all {
    <p>
      <button aria-expanded={@wants_all} on.click={@wants_all = not @wants_all}>
        if @wants_all { "Show fewer" } else { "Show all {wording.branches(absentees.size)}" }
      </button>
    </p>
  } else if @extra > 0 {
    <p class="muted">"The table below has {@extra} more."</p>
  }
  if absentees.any(absentee => absentee.gaps.any(gap => gap.standing.is_owed())) {
    <p><a href="/chase">"Chase the late branches"</a></p>
  }
}
