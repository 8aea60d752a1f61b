// A comparison as CSV files.
import browser
import csv
import ../../share/bridge { Total }
import ../../share/figures { Money, Standing }
import ../../share/periods { Period }
import ../../src/comparison { Comparison }
import ./labels { label_of }
import ./span { span_of }
import ./wording { part_title, total_title }

pub fn download_branches(found: Comparison) { download("sales", found, branches_csv(found)) }
pub fn download_bridge(found: Comparison) { download("bridge", found, bridge_csv(found)) }

fn download(subject: Str, found: Comparison, text: Str) {
  // Excel needs the byte-order mark to read the file as UTF-8.
  Files.download(File(["\u{feff}", text], wording.file_name(subject, found)))
}

fn branches_csv(found: Comparison) -> Text {
  var sheet = csv.Writer.for_people(',', [:words])
  var headings: List<Text> = ["Branch", "Part", "In the bridge ({found.currency})"]
  names_months = span_of(found).names_months
  if names_months { headings.append(["Earlier month", "Later month"]) }
  for name in wording.side_titles(found) {
    headings.append(["{name} status", "{name} sales", "{name} days open"])
  }

  var rows = List<List<Text>>()
  for pair in found.pairs {
    for line in pair.lines {
      effect = amount_cell(found.bridge.effect_of(line))
      var start: List<Text> = [line.name, part_title(line.part(), found), effect]
      if names_months { start.append(["{pair.earlier}", "{pair.later}"]) }
      rows.push(start + cells(line.earlier) + cells(line.later))
    }
  }

  rows.sort_by(row => row[0][..])
  sheet.write_row(headings)
  for row in rows { sheet.write_row(row) }
  sheet.take_text()
}

// Without an accepted return the cells are empty, so a spreadsheet's average won't count a zero.
fn cells(standing: Standing) -> List<Text> {
  title = Text(label_of(standing).title)
  accepted = standing.figures() else return [title, "", ""]
  [title, "{accepted.sales}", "{accepted.days_open}"]
}

fn bridge_csv(found: Comparison) -> Text {
  var sheet = csv.Writer.for_people(',', [:words])
  sheet.write_row([
    "Total or part",
    "Amount ({found.currency})",
    "Returns accepted",
    "Returns owed",
  ])
  sheet.write_row(total_row(found.earlier, found.bridge.earlier))
  for step in found.bridge.steps {
    amount = amount_cell(if found.bridge.has_both_totals() { step.amount } else { none })
    sheet.write_row([part_title(step.part, found), amount, "", ""])
  }

  sheet.write_row(total_row(found.later, found.bridge.later))
  sheet.take_text()
}

fn total_row(period: Period, total: Total) -> List<Text> {
  owed = total.accepted + total.missing
  [total_title(period, total), amount_cell(total.sales), "{total.accepted}", "{owed}"]
}

fn amount_cell(amount: Money?) -> Text {
  if amount is some(known) { "{known}" } else { "" }
}
