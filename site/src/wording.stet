// How amounts, counts and comparisons are written, the same on every screen and in the downloads.
import locale
import ../../share/bridge { Part, Total }
import ../../share/figures { Money }
import ../../share/periods { Period }
import ../../src/comparison { Comparison }
import ./span { Span, span_of }

// Amounts have two decimals in any currency. If yen were rounded, a bridge might not add up.
pub fn money(amount: Money, currency: Str) -> Text { locale.money(amount, currency, decimals: 2) }

pub fn signed_money(amount: Money, currency: Str) -> Text {
  "{sign(F64(amount.units))}{money(amount.abs(), currency)}"
}

pub fn signed_percent(fraction: F64) -> Text {
  "{sign(fraction)}{locale.percent(fraction.abs(), decimals: 1)}"
}

pub fn sign(number: F64) -> Str {
  if number > 0 { "+" } else if number < 0 { "−" } else { "" }
}

pub fn days(count: Int) -> Text { count.with_noun("day", "days") }
pub fn branches(count: Int) -> Text { count.with_noun("branch", "branches") }
pub fn returns(count: Int) -> Text { count.with_noun("return", "returns") }

pub view Amount(amount: Money?, currency: Str) {
  if amount is some(known) { {money(known, currency)} } else { <Blank/> }
}

pub view Growth(fraction: F64?) {
  if fraction is some(known) {
    <span class.success={known > 0} class.danger={known < 0}>{signed_percent(known)}</span>
  } else {
    <Blank/>
  }
}

// Stands where there's no figure, which isn't the same as a figure of zero.
pub view Blank() { <span class="muted">"—"</span> }

// ## A comparison of two months, or of two longer periods

pub fn total_title(period: Period, total: Total) -> Text {
  "{period.full_name()} total{if total.missing > 0 { " so far" } else { "" }}"
}

pub fn part_title(part: Part?, found: Comparison) -> Text {
  match (part, span_of(found)) {
    (some(:like_for_like), _) => "Like for like"
    (some(:openings), _) => "Openings"
    (some(:closures), _) => "Closures"
    (some(:missing_earlier), :month) => "Missing in {found.earlier.short_name()}"
    (some(:missing_later), :month) => "Missing in {found.later.short_name()}"
    (some(:missing_earlier), :period) => "Missing in the earlier period"
    (some(:missing_later), :period) => "Missing in the later period"
    (none, _) => "In neither total"
  }
}

// Says whose sales a part's amount is. For missing returns, they're from the other side.
pub fn part_caption(part: Part, names: Str, found: Comparison) -> Text {
  match (part, span_of(found)) {
    (:like_for_like | :openings | :closures, _) => names
    (:missing_earlier, :month) => "{found.later.short_name()} sales of {names}"
    (:missing_later, :month) => "{found.earlier.short_name()} sales of {names}"
    (:missing_earlier | :missing_later, :period) => "Sales of {names} in the paired months"
  }
}

// What a branch has to be, to be like for like.
pub table like_for_like_basis(span: Span, has_part_month: Bool) -> Str {
  :month  | false => "accepted in both months"
  :month  | true  => "accepted in both months and trading throughout"
  :period | false => "accepted in both months of a pair"
  :period | true  => "accepted in both months of a pair and trading throughout"
}

pub fn accepted_count(span: Span, total: Total) -> Text {
  (accepted, owed) = (total.accepted.with_commas(), total.accepted + total.missing)
  match span {
    :month => "{accepted} of {branches(owed)} accepted"
    :period => "{accepted} of {returns(owed)} accepted"
  }
}

pub fn part_month_note(span: Span, names: Str) -> Text {
  reason = "Like for like leaves out {names}, which opened or closed partway through a month"
  match span {
    :month => "{reason}."
    :period => "{reason}, only for that month's pair."
  }
}

pub fn neither_total_note(span: Span, names: Str) -> Text {
  match span {
    :month => "Neither total has a return from {names}."
    :period => "Neither total has a return from {names} for at least one pair of months."
  }
}

pub table no_bridge(span: Span) -> Str {
  :month  => "There's no bridge while all of a month's returns are missing."
  :period => "There's no bridge while all of a period's returns are missing."
}

pub table no_trading(span: Span) -> Str {
  :month  => "No branch was trading in either month."
  :period => "No branch was trading in either period."
}

// What the download of the branches calls its earlier and its later columns.
pub fn side_titles(found: Comparison) -> List<Text> {
  match span_of(found) {
    :month => [found.earlier.short_name(), found.later.short_name()]
    :period => ["Earlier", "Later"]
  }
}

pub fn file_name(subject: Str, found: Comparison) -> Text {
  (earlier, later) = (found.earlier.last, found.later.last)
  match span_of(found) {
    :month => "{subject}-{earlier}-to-{later}.csv"
    :period => "{subject}-{found.pairs.size}-months-to-{earlier}-and-{later}.csv"
  }
}
