import test_tabs { BrowserTab, css, open_tab, role }
import ./screens { Pointer, open_screen }
import ./tables { cells_under, read_every_page }

with test_tabs

fn first_row(tab: BrowserTab) -> Text {
  tab.texts(css("#deals tbody tr:first-child > *")).join(" | ")
}

// Reads "$1,240k" as 1240.
fn read_thousands(size: Str) -> Int {
  size.replace("$", "").replace(",", "").replace("k", "").to_int() else panic("that's not a size")
}

// Adds up "In selection", through all of the table's pages.
fn share_total(tab: BrowserTab) -> Int {
  read_every_page(tab, cells_under("In selection")).sum(size => read_thousands(size))
}

test "the table has the deals that were clicked on, with the largest share first" {
  tab = open_tab("/")
  expect first_row(tab)
    == "Cormorant Outfitters | Marcus Bell | Expected | Contract | Lost | 5 | $238k | – | $238k | $238k | −$202,300"
  tab.click(css(".node.tone-shrank"))
  expect first_row(tab)
    == "Oakhurst Motors | Marcus Bell | New deals | Discovery | Pushed out | 1 | "
      + "$116k | −$45k | $71k | $45k | $0"
  tab.click("Dev Raman: $45k in 2 deals")
  expect tab.texts(css("#deals tbody b")) == ["$38k", "$7k"]
}

test "a new choice goes back to the table's first page" {
  tab = open_tab("/")
  tab.click("Next page")
  expect not first_row(tab).starts_with("Cormorant Outfitters")
  tab.click(css(".sinks .tone-pushed"))
  expect first_row(tab).starts_with("Saltmarsh Press")
}

test "the other forecast keeps the table's page, and another quarter goes back to the first" {
  tab = open_tab("/")
  tab.click("Next page")
  expect tab.is_visible("11–20 of 121")
  expect first_row(tab).starts_with("Birchline Foods |") and first_row(tab).ends_with("| −$107,950")
  tab.click(role(:button, "History’s forecast"))
  expect tab.is_visible("11–20 of 121")
  expect first_row(tab).starts_with("Birchline Foods |") and first_row(tab).ends_with("| −$58,442")
  tab.click("Q3 2026")
  expect tab.is_visible("1–10 of 106")
}

test "a narrower screen has fewer columns" {
  set_time_limit(2m)
  tab = open_screen("/", 1280, each(Pointer.mouse, :finger))
  columns: List<(Text, Text)> = [
    ("Account", "Cormorant Outfitters"), ("Salesperson", "Marcus Bell"), ("Came from", "Expected"),
    ("Stage at the start", "Contract"), ("By Dec 11", "Lost"), ("Postponed", "5"),
    ("Size before", "$238k"), ("Change", "–"), ("Size after", "$238k"), ("In selection", "$238k"),
    ("Effect", "−$202,300"),
  ]
  screens: List<(List<Int>, List<Text>)> = [
    ([1280], []),
    ([1024, 1279], ["Came from", "Stage at the start"]),
    ([640, 1023], ["Came from", "Stage at the start", "Postponed", "Size before"]),
    ([390, 639], ["Came from", "Stage at the start", "Size before"]),
  ]
  for (widths, lacking) in screens {
    shown = columns.filter(column => not lacking.has(column.0))
    for width in widths {
      tab.resize(width, 800)
      expect (width, first_row(tab)) == (width, shown.map(column => column.1).join(" | "))

      // Where the rows are cards, there's no row of headings.
      if width > 768 {
        expect tab.texts(css("#deals th")) == shown.map(column => column.0)
      }
    }
  }
}

test "a search finds a deal, and an empty choice says what to do" {
  tab = open_tab("/")
  tab.type("Search these deals", "bramble health")
  expect tab.texts(css("#deals tbody .keyed")) == ["Won"]
  tab.visit("/?sink=pushed&delays=zero&source=expected")
  expect tab.is_visible("No deals fit. Clear the selection, or pick other weeks.")
}

test "the table's pages have each chosen deal once, and add up to what was clicked" {
  tab = open_tab("/")
  tab.click(css(".node.tone-shrank"))
  cells = read_every_page(tab, ":is(.row-link, b)")
  rows = cells.chunks(2).list()
  accounts = rows.map(row => row[0])
  total = rows.sum(row => read_thousands(row[1]))
  expect total == 362 and Set.of(accounts).size == accounts.size
  expect tab.is_visible("Shrank: $362k in {accounts.size} deals")
}

test "a deal that was pulled in shows how it changed between the two snapshots" {
  (address, account, cells) = each(
    ("/?quarter=q1&from=1&to=13", "Oakhurst Mills", "$73k | +$53k | $126k"),
    ("/", "Tidewater Media", "Pulled in | Proposal | Still expected"),
  )
  tab = open_tab(address)
  tab.type("Search these deals", account)
  expect first_row(tab).contains(cells)
}

test "the list adds up to its heading when only a salesperson has been clicked" {
  tab = open_tab("/")
  tab.click("Marcus Bell: $2,221k in 26 deals")
  expect share_total(tab) == 2221
}

test "the shares add up to the heading, whichever charts have been clicked" {
  set_time_limit(5m)
  tab = open_tab("/")
  for part in ["", "&sink=pushed", "&source=expected&sink=shrank"] {
    for owner in ["", "&owner=marcus"] {
      for stage in ["", "&stage=discovery"] {
        for delays in ["", "&delays=once"] {
          tab.visit("/?from=5{part}{owner}{stage}{delays}")
          is_empty = tab.count(css("#deals .row-link")) == 0
          heading = if is_empty { ": No deals" } else { ": ${share_total(tab).with_commas()}k in " }

          expect tab.has_text(css("#deals h2 + p"), heading)
        }
      }
    }
  }
}

test "a search finds a deal by its size, as the list writes it" {
  tab = open_tab("/")
  tab.type("Search these deals", "$238k")
  expect tab.texts(css("#deals .row-link")) == ["Cormorant Outfitters"]
}

test "a search finds a row by everything that it shows" {
  set_time_limit(5m)
  tab = open_tab(each("/", "/?sink=shrank", "/?source=grew"))
  for row in tab.texts(css("#deals tbody tr")) {
    tab.type("Search these deals", row)
    expect tab.texts(css("#deals tbody tr")) == [row]
  }
}

fn total_effect(tab: BrowserTab) -> List<Text> { tab.texts(css("#deals .effect")) }

test "the heading totals the chosen deals' whole effects, whatever the page or the search" {
  tab = open_tab("/")
  tab.click("Lost −$1,199,200")
  expect tab.texts(css("#deals hgroup p"))
    == ["Lost: $1,738k in 27 deals", "Effect on the team’s figure: −$1,224,150"]
  tab.click("Next page")
  expect total_effect(tab) == ["Effect on the team’s figure: −$1,224,150"]
  tab.type("Search these deals", "Elmstead Studios")
  expect first_row(tab).ends_with("| −$129,200")
  expect total_effect(tab) == ["Effect on the team’s figure: −$1,224,150"]
  tab.click("Lost −$1,199,200")
  expect tab.texts(css("#deals hgroup p"))
    == ["All the money: $7,805k in 121 deals", "Effect on the team’s figure: −$2,192,100"]
  tab.click("History’s forecast")
  expect first_row(tab).ends_with("| −$69,946")
  expect total_effect(tab) == ["Effect on history’s forecast: −$154,419"]
}

test "the deals can be sorted by their effects, on a phone too" {
  tab = open_tab("/?sink=lost")
  if each(false, true) {
    tab.resize(390, 800)
    tab.type("Sort by", "effect")
  } else {
    tab.click("Effect")
  }

  expect tab.texts(css("#deals tbody tr > :is(:first-child, :last-child)"))[..4]
    == ["Cormorant Outfitters", "−$202,300", "Rookery Mills", "−$139,400"]
}
