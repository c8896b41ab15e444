# Where the Pipeline Went

Six weeks ago the quarter looked safe. This page compares two weekly snapshots of an invented
company's sales pipeline, shows where the expected money went, and asks whether history could have
seen it coming. It runs in the browser, with no server.

It's written in Stet, whose pages are experimental, and it has only been tried in Chromium.

    stet run --watch    # serves the page, and prints its address
    stet test           # runs the tests, some of which need Chromium
    stet prove          # proves the claims
    stet release        # writes the site to site/dist

## Using it

- **Pick a quarter and two Fridays** at the top. Drag a thumb to watch the money move.
- **Click a ribbon or a label** in the flow chart to filter the charts of salespeople, stages and
  postponements, and the list of deals. Click a bar in those charts to narrow it further. A second
  click undoes either.
- **Click a deal** to see its history, and every date that it was promised for.
- **Scroll down to the forecast** for the team's figure against history's, how each did in earlier
  quarters, and the arithmetic. It always covers the whole team, whatever has been clicked.

The dates and the selection are in the address, so a link shows someone else the same thing.

## What its words mean

The brief leaves these open, so they were decided here.

- **Expected** money is the full size of the open deals that are due by the quarter's end. Both
  snapshots are from one quarter of 2026, and the newest is December 11.
- A deal is **followed** if any snapshot from the first to the second expected it, or if it was won
  between them. Its **fate** is what the second shows: won, lost, pushed out or still expected. So a
  deal that was pushed out and then lost is lost.
- **Resizing isn't a fate.** A deal that's cut from $100k to $80k and then won sends $80k to Won and
  $20k to Shrank. Growth comes in on a ribbon of its own.
- A deal that joined the quarter midway has the size and stage that it joined with as its start.
- A **postponement** is any move of the close date to a later week, from the deal's opening to the
  second snapshot.
- **The team's figure** is what's been won, plus the expected deals at the team's fixed odds for
  each stage.
- **History's forecast** replaces those odds with real ones: of the deals that were expected at that
  stage in the same week of earlier quarters, the share that was won by that quarter's end. A stage
  with no history counts for nothing. It adds the average that those quarters later won from deals
  that weren't yet expected, since it ran low without them. The team's figure has no such allowance.

## What's proved

These hold for any deals and any two snapshots of a quarter, and not just the invented ones. They're
about calls that return, so a sum too large for 64 bits would be a panic and not a wrong answer.

- **Each deal has exactly one fate.** A followed deal appears once and any other not at all, and its
  fate and final size are those of the second snapshot (`fates.stet`).
- **Changes in size are shown separately.** A deal enters at its old size and reaches its fate at
  its new one. The difference is under Grew or Shrank, and none is under another fate
  (`balance.stet`).
- **The totals agree.** What goes into the chart comes out, and the ribbons between its first two
  columns add up to their bars. Expected, Still expected and Won match totals that are read straight
  from the snapshots (`balance.stet`).
- **A forecast has no hindsight.** Its totals and close rates are just what they'd be with every
  later deal, entry and outcome erased (`forecast.stet`, `hindsight.stet`).
- History's forecast is never less than what's been won, or more than that plus all that's expected
  and the allowance (`forecast.stet`).

## What's only tested

- The code and the claims share their definitions of a snapshot, of "expected" and of "won in time".
  Those are tested on deals written by hand, as are applying the odds, counting postponements, the
  starting size of a deal that joined midway, and the flow chart's third column.
- That the small charts add up to what was clicked, and that the ribbons cover their bars on screen,
  are tested on generated deals.
- All that's drawn or clicked. Page tests read back figures, lists, lines and ribbons, and compare
  them with answers that were worked out apart from this code.

Nothing proves that a forecast is right, which is why the page shows each one's record.

## The code

It's in site/src. The rules are in `calendar`, `deals`, `fates`, `flow`, `filters`, `close_rates`,
`latecomers` and `forecast`, which is a good order to read them in. `company` invents the deals, and
`app` puts the views together.

The page uses Stet's look, data table, range slider, tabs, sheet, tooltips and icons. There's no part
for charts, so those are drawn by hand. Ribbons have their own caption in place of a tooltip, which
appears beside an element's box and so landed on the wrong ribbon. The quarter is picked with the
look's segmented buttons and not with tabs, since it changes the whole page and not one panel.
