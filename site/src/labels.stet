// What a branch's month is called, and its color, the same on every screen.
import ../../share/figures { Standing }

pub table Label | title: Str              | tone: Literal {
  not_trading   | "Not trading"           | "muted"
  outside_dates | "Outside trading dates" | "muted"
  not_handed_in | "Not handed in"         | "warning"
  waiting       | "Awaiting review"       | "primary"
  sent_back     | "Sent back"             | "danger"
  accepted      | "Accepted"              | "success"
}

// Pass `has_return` where the month's saved figures are shown too. Anywhere else, a return that its
// branch's dates leave out counts for nothing, and its month is like any other without trading.
pub fn label_of(standing: Standing, has_return: Bool = false) -> Label {
  match standing {
    :not_trading => if has_return { :outside_dates } else { :not_trading }
    :missing(:not_handed_in) => :not_handed_in
    :missing(:waiting) => :waiting
    :missing(:sent_back) => :sent_back
    :accepted(_) => :accepted
  }
}

pub view Badge(label: Label) { <span class="badge {label.tone}">{label.title}</span> }
