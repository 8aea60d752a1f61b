// A comparison as a CSV file.
import browser
import csv
import ../../share/figures { Standing }
import ../../share/months
import ../../src/comparison { Comparison }
import ./bridge_chart { part_title }
import ./wording

pub fn download(found: Comparison) {
  // Excel needs the byte-order mark to read the file as UTF-8.
  Files.download(File(["\u{feff}", csv_of(found)], "sales-{found.earlier}-to-{found.later}.csv"))
}

fn csv_of(found: Comparison) -> Text {
  var sheet = csv.Writer.for_people(',', [:words])
  var headings: List<Text> = ["Branch", "Part", "In the bridge ({found.currency})"]
  for name in [found.earlier, found.later].map(months.short_name) {
    headings.append(["{name} status", "{name} sales", "{name} days open"])
  }

  sheet.write_row(headings)
  for line in found.lines.sorted_by(it => it.name[..]) {
    effect = if found.bridge.effect_of(line) is some(amount) { "{amount}" } else { "" }
    start: List<Text> = [line.name, part_title(line.part(), found), effect]
    sheet.write_row(start + cells(line.earlier) + cells(line.later))
  }

  sheet.take_text()
}

// Without an accepted return the cells are empty, so a spreadsheet's average won't count a zero.
fn cells(standing: Standing) -> List<Text> {
  title = Text(wording.standing_title(standing))
  accepted = standing.figures() else return [title, "", ""]
  [title, "{accepted.sales}", "{accepted.days_open}"]
}
