import test_tabs { BrowserTab, css, open_tab }
import ./tables { read_workings }

with test_tabs

test "the workings add up to both forecasts" {
  tab = open_tab("/")
  expect tab.texts(css(".workings th")) == [
    "Stage",
    "Expected",
    "Odds of closing this quarter",
    "Really won",
    "By history",
    "By the team",
  ]
  expect read_workings(tab, "Expected") == ["$827,000", "$662,000", "$2,108,000", "$3,441,000"]
  expect tab.texts(css(".odds .tone-team")) == ["Team 15%", "Team 35%", "Team 60%", "Team 85%"]
  expect tab.texts(css(".odds .tone-history"))
    == ["History 2%", "History 11%", "History 26%", "History 46%"]
  expect read_workings(tab, "Really won") == ["2 of 85", "17 of 154", "51 of 193", "104 of 226"]
  expect read_workings(tab, "By history")
    == ["$19,458", "$73,077", "$557,036", "$1,583,469", "$570,857", "$1,898,000", "$4,701,897"]
  expect read_workings(tab, "By the team")
    == ["$124,050", "$231,700", "$1,264,800", "$2,924,850", "$0", "$1,898,000", "$6,443,400"]
}

test "either snapshot's workings can be shown, and follow its date" {
  tab = open_tab("/")
  tab.click("As of Dec 11")
  expect read_workings(tab, "Really won") == ["0 of 15", "0 of 38", "1 of 50", "17 of 83"]
  tab.click("Q2 2026")
  expect read_workings(tab, "Really won")
    == ["No history", "No history", "No history", "No history"]
}

test "each stage's odds are drawn to scale" {
  tab = open_tab("/")
  expect tab.attribute(css("tr:nth-child(4) .tone-team span"), "style") == "width: 85%;"
  expect tab.attribute(css("tr:nth-child(4) .tone-history span"), "style") == "width: 46%;"
}

test "a stage with no history has a dash, and one whose deals all failed has 0%" {
  tab = open_tab("/?quarter=q1&from=0&to=13")
  tab.click("As of Mar 27")
  expect tab.texts(css(".odds .tone-history"))
    == ["History –", "History –", "History –", "History –"]
  tab.click("Q4 2026")
  expect tab.texts(css(".odds .tone-history"))
    == ["History 0%", "History 0%", "History 2%", "History 20%"]
}

fn read_range(tab: BrowserTab) -> Text { tab.texts(css(".workings .range")).join(" | ") }

test "the range is the chosen tab's, in exact dollars, whatever has been clicked" {
  tab = open_tab(each("/", "/?explain=history&owner=marcus&sink=lost"))
  expect read_range(tab)
    == "Range $3,887,765 to $5,516,029. History’s worst miss in week 5 was $814,132 high, in Q2 2026."
  tab.click("As of Dec 11")
  expect read_range(tab)
    == "Range $3,912,964 to $4,476,036. History’s worst miss in week 11 was $281,536 low, in Q1 2026."
}

test "the worst miss can be in a quarter that the track record doesn't show" {
  tab = open_tab("/?from=10")
  expect read_range(tab)
    == "Range $3,908,801 to $4,641,301. History’s worst miss in week 10 was $366,250 low, in Q3 2025."
  expect tab.texts(css(".trial h3")) == ["Q3 2026", "Q2 2026", "Q1 2026"]
}

// Q2 2025 was $2,867,000 low in week 0.
test "the worst miss isn't in a quarter that had little history" {
  expect read_range(open_tab("/?from=0"))
    == "Range $3,384,330 to $5,954,206. History’s worst miss in week 0 was $1,284,938 high, in Q4 2025."
}

test "a quarter's last week has no range" {
  tab = open_tab("/?quarter=q2")
  expect read_range(tab).starts_with("Range $")
  tab.click("As of Jun 26")
  expect read_range(tab) == ""
}
