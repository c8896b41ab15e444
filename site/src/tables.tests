// Reads the page's two tables.
import test_tabs { BrowserTab, css }

// The texts of all that matches the selector in the list of deals, from this page to its last.
pub fn read_every_page(tab: BrowserTab, selector: Str) -> List<Text> {
  var texts = List<Text>()
  loop {
    texts += tab.texts(css("#deals tbody {selector}"))
    if tab.count("Next page") == 0 or tab.is_disabled("Next page") { return texts }
    tab.click("Next page")
  }
}

// The selector for the cells under a heading.
pub fn cells_under(heading: Str) -> Text { "td[data-label='{heading}']" }

// One column of the workings, without its empty cells.
pub fn read_workings(tab: BrowserTab, heading: Str) -> List<Text> {
  tab.texts(css(".workings {cells_under(heading)}")).filter(text => text != "")
}
