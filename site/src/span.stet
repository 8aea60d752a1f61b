// A comparison is of two single months, or of two longer periods. This says how that changes its
// layout, and wording.stet has each one's words.
import ../../src/comparison { Comparison }

// - `sorted_by` is the first order of "Branch by branch". In a longer period a branch can have
//   several rows, which start out together.
// - `names_months` is whether a row of that table or its download says which months it's for.
// - `lists_pairs` is whether there's a table month by month.
// - `can_show_all` is whether a button shows the rest of "Who is missing".
pub table Span | sorted_by: Str | names_months: Bool | lists_pairs: Bool | can_show_all: Bool {
  month        | "part"         | false              | false             | false
  period       | "name"         | true               | true              | true
}

pub fn span_of(found: Comparison) -> Span {
  if found.later.is_one_month() { :month } else { :period }
}
