// The figures at the top of a comparison.
import ../../share/bridge { Total }
import ../../share/like_for_like { LikeForLike }
import ../../share/pairs { all_lines }
import ../../share/periods { Period }
import ../../src/comparison { Comparison }
import ./span { Span, span_of }
import ./wording { Blank, Growth }

pub view Headline(found: Comparison) {
  live span = span_of(found)
  live has_part_month = all_lines(found.pairs).any(line => line.has_part_month())
  live basis = wording.like_for_like_basis(@span, @has_part_month)

  <dl class="stats">
    if found.like_for_like is some(measured) {
      <LikeForLikeStats
        measured={measured}
        basis={@basis}
        earlier_total={found.bridge.earlier}
        currency={found.currency}
      />
    } else {
      <div>
        <dt>"Like for like"</dt><dd><Blank/></dd><dd>"No branch is {@basis}"</dd>
      </div>
    }
    <TotalStat
      span={@span}
      period={found.earlier}
      total={found.bridge.earlier}
      currency={found.currency}
    />
    <TotalStat
      span={@span}
      period={found.later}
      total={found.bridge.later}
      currency={found.currency}
    />
  </dl>
}

view LikeForLikeStats(measured: LikeForLike, basis: Str, earlier_total: Total, currency: Str) {
  <div>
    <dt>"Like for like"</dt>
    <dd><Growth fraction={measured.growth()}/></dd>
    <dd>
      "{wording.signed_money(measured.change(), currency)} at {wording.branches(measured.branch_count)} {basis}"
    </dd>
    if measured.percent_of(earlier_total) is some(percent) {
      <dd>
        "Rests on {wording.money(measured.earlier, currency)}, or {percent}% of the earlier total"
      </dd>
    }
  </div>
  <div>
    <dt>"Like for like, per day open"</dt>
    <dd><Growth fraction={measured.growth_per_day}/></dd>
    <dd>
      "Leaves out {wording.signed_money(measured.from_days, currency)} that's down to days open"
    </dd>
  </div>
}

view TotalStat(span: Span, period: Period, total: Total, currency: Str) {
  <div>
    <dt>{wording.total_title(period, total)}</dt>
    <dd>
      if total.sales is some(sales) { {wording.money(sales, currency)} } else { <Blank/> }
    </dd>
    <dd class.warning={total.missing > 0}>{wording.accepted_count(span, total)}</dd>
  </div>
}
