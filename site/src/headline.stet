// The figures at the top of a comparison.
import ../../share/bridge { Total }
import ../../share/like_for_like { LikeForLike }
import ../../share/pairs { all_lines }
import ../../share/periods { Period }
import ../../src/comparison { Comparison }
import ./wording { Blank, Growth }

pub view Headline(found: Comparison) {
  live both = if found.later.is_one_month() { "both months" } else { "both months of a pair" }
  live basis = if all_lines(found.pairs).any(line => line.has_part_month()) {
    "accepted in {@both} and trading throughout"
  } else {
    "accepted in {@both}"
  }

  <dl class="stats">
    if found.like_for_like is some(measured) {
      <LikeForLikeStats
        measured={measured}
        basis={@basis}
        earlier_total={found.bridge.earlier}
        currency={found.currency}
      />
    } else {
      <div>
        <dt>"Like for like"</dt><dd><Blank/></dd><dd>"No branch is {@basis}"</dd>
      </div>
    }
    <TotalStat period={found.earlier} total={found.bridge.earlier} currency={found.currency}/>
    <TotalStat period={found.later} total={found.bridge.later} currency={found.currency}/>
  </dl>
}

view LikeForLikeStats(measured: LikeForLike, basis: Str, earlier_total: Total, currency: Str) {
  <div>
    <dt>"Like for like"</dt>
    <dd><Growth fraction={measured.growth()}/></dd>
    <dd>
      "{wording.signed_money(measured.change(), currency)} at {wording.branches(measured.branch_count)} {basis}"
    </dd>
    if measured.percent_of(earlier_total) is some(percent) {
      <dd>
        "Rests on {wording.money(measured.earlier, currency)}, or {percent}% of the earlier total"
      </dd>
    }
  </div>
  <div>
    <dt>"Like for like, per day open"</dt>
    <dd><Growth fraction={measured.growth_per_day}/></dd>
    <dd>
      "Leaves out {wording.signed_money(measured.from_days, currency)} that's down to days open"
    </dd>
  </div>
}

pub fn total_title(period: Period, total: Total) -> Text {
  "{period.full_name()} total{if total.missing > 0 { " so far" } else { "" }}"
}

view TotalStat(period: Period, total: Total, currency: Str) {
  live owed = total.accepted + total.missing
  live all_owed = if period.is_one_month() {
    wording.branches(@owed)
  } else {
    wording.returns(@owed)
  }

  <div>
    <dt>{total_title(period, total)}</dt>
    <dd>
      if total.sales is some(sales) { {wording.money(sales, currency)} } else { <Blank/> }
    </dd>
    <dd class.warning={total.missing > 0}>
      "{total.accepted.with_commas()} of {@all_owed} accepted"
    </dd>
  </div>
}
