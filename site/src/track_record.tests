import test_tabs { css, open_tab }

test "earlier forecasts are set against how their quarters ended" with test_tabs {
  tab = open_tab("/")
  expect tab.texts(css(".trial h3")) == ["Q3 2026", "Q2 2026", "Q1 2026"]
  expect tab.texts(css(".trial .tone-team"))
    == ["Team $6.01M 57% high", "Team $5.97M 65% high", "Team $5.56M 37% high"]
  expect tab.texts(css(".trial .tone-history"))
    == ["History $4.01M 4% high", "History $4.44M 22% high", "History $4.15M 2% high"]
  expect tab.texts(css(".trial .tone-won")) == ["Won $3.84M", "Won $3.62M", "Won $4.07M"]

  // Its $3.84M is set against the longest bar's $6.01M.
  expect tab.attribute(css("header + .trial .tone-won .bar"), "style") == "width: 63.9%;"
  tab.click("Q1 2026")
  expect tab.texts(css(".trial h3")) == ["Q4 2025", "Q3 2025", "Q2 2025 little history"]
}

test "a quarter that had little history is marked, and keeps its figures" with test_tabs {
  tab = open_tab("/?quarter=q1&from=1")
  expect tab.texts(css(".trial h3")) == ["Q4 2025", "Q3 2025", "Q2 2025 little history"]
  expect tab.texts(css(".trial:last-child .tone-history")) == ["History $1.75M 50% low"]
}
