// How amounts and standings are written, the same on every screen.
import locale
import ../../share/figures { Money, Standing }

// Amounts have two decimals in any currency. If yen were rounded, a bridge might not add up.
pub fn money(amount: Money, currency: Str) -> Text { locale.money(amount, currency, decimals: 2) }

pub fn signed_money(amount: Money, currency: Str) -> Text {
  "{sign(F64(amount.units))}{money(amount.abs(), currency)}"
}

pub fn signed_percent(fraction: F64) -> Text {
  "{sign(fraction)}{locale.percent(fraction.abs(), decimals: 1)}"
}

pub fn sign(number: F64) -> Str {
  if number > 0 { "+" } else if number < 0 { "−" } else { "" }
}

pub fn days(count: Int) -> Text { count.with_noun("day", "days") }
pub fn branches(count: Int) -> Text { count.with_noun("branch", "branches") }
pub fn returns(count: Int) -> Text { count.with_noun("return", "returns") }

pub table standing_title(standing: Standing) -> Str {
  :not_trading             => "Not trading"
  :missing(:not_handed_in) => "Not handed in"
  :missing(:waiting)       => "Awaiting review"
  :missing(:sent_back)     => "Sent back"
  :accepted(_)             => "Accepted"
}

pub table standing_tone(standing: Standing) -> Literal {
  :not_trading             => "muted"
  :missing(:not_handed_in) => "warning"
  :missing(:waiting)       => "primary"
  :missing(:sent_back)     => "danger"
  :accepted(_)             => "success"
}

pub view StandingBadge(standing: Standing) {
  <span class="badge {standing_tone(standing)}">{standing_title(standing)}</span>
}

// On its branch's pages, a month without trading is only shown if a return is saved for it.
pub fn return_title(standing: Standing) -> Str {
  if standing is :not_trading { "Outside trading dates" } else { standing_title(standing) }
}

pub view ReturnBadge(standing: Standing) {
  <span class="badge {standing_tone(standing)}">{return_title(standing)}</span>
}

pub view Amount(amount: Money?, currency: Str) {
  if amount is some(known) { {money(known, currency)} } else { <Blank/> }
}

pub view Growth(fraction: F64?) {
  if fraction is some(known) {
    <span class.success={known > 0} class.danger={known < 0}>{signed_percent(known)}</span>
  } else {
    <Blank/>
  }
}

// Stands where there's no figure, which isn't the same as a figure of zero.
pub view Blank() { <span class="muted">"—"</span> }
