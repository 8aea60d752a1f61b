// How amounts and counts are written, the same on every screen.
import locale
import ../../share/figures { Money }

// Amounts have two decimals in any currency. If yen were rounded, a bridge might not add up.
pub fn money(amount: Money, currency: Str) -> Text { locale.money(amount, currency, decimals: 2) }

pub fn signed_money(amount: Money, currency: Str) -> Text {
  "{sign(F64(amount.units))}{money(amount.abs(), currency)}"
}

pub fn signed_percent(fraction: F64) -> Text {
  "{sign(fraction)}{locale.percent(fraction.abs(), decimals: 1)}"
}

pub fn sign(number: F64) -> Str {
  if number > 0 { "+" } else if number < 0 { "−" } else { "" }
}

pub fn days(count: Int) -> Text { count.with_noun("day", "days") }
pub fn branches(count: Int) -> Text { count.with_noun("branch", "branches") }
pub fn returns(count: Int) -> Text { count.with_noun("return", "returns") }

pub view Amount(amount: Money?, currency: Str) {
  if amount is some(known) { {money(known, currency)} } else { <Blank/> }
}

pub view Growth(fraction: F64?) {
  if fraction is some(known) {
    <span class.success={known > 0} class.danger={known < 0}>{signed_percent(known)}</span>
  } else {
    <Blank/>
  }
}

// Stands where there's no figure, which isn't the same as a figure of zero.
pub view Blank() { <span class="muted">"—"</span> }
