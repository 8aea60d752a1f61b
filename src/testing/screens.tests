// Reading back what a tab shows.
import test_tabs { BrowserTab, css }

// The figures at the top of a comparison, each followed by its captions.
pub fn headline(tab: BrowserTab) -> List<Text> { tab.texts(css(".stats dd")) }

// The earlier total, the five parts and the later total.
pub fn bridge_amounts(tab: BrowserTab) -> List<Text> { tab.texts(css(".bridge .amount")) }

// The rows of the screen's table, with single spaces between the cells.
pub fn table_rows(tab: BrowserTab, within: Str = "main") -> List<Text> {
  tab.texts(css("{within} tbody tr"))
    .map(row => row.words().list().join(" "))
    .filter(row => not row.is_empty())
}

// Presses the button, and gives the file's rows without their quotes.
pub fn downloaded_rows(tab: BrowserTab, button: Str) -> List<Text> {
  tab.click(button)
  [.., file] = tab.downloads() else panic("nothing was downloaded")
  file.text().replace(`"`, "").lines().map(row => Text(row))
}

pub fn percent_in_style(tab: BrowserTab, target: Str, property: Str) -> F64 {
  style = tab.attribute(target, "style") else ""
  rest = style.cut_text("{property}:").1 else panic("it has no such style")
  rest.cut('%').0.trim().to_float() else panic("that isn't a percentage")
}
