# Where the Pipeline Went

Six weeks ago the quarter looked safe. This page compares two weekly snapshots of an invented
company's sales pipeline, shows where the expected money went, and asks whether history could have
seen it coming. It runs in the browser, with no server.

It's written in Stet, whose pages are experimental, and it has only been tried in Chromium.

    stet run --watch       # serves the page, and prints its address
    stet test --scripts    # runs the tests and the scripts in test/, which need Chromium
    stet prove             # proves the claims
    stet release           # writes the site to site/dist

## Using it

- **Pick a quarter and two Fridays** at the top. Drag a thumb to watch the money move. To review a
  whole quarter, start from the first date that's offered, which is its week 0.
- **Click a ribbon or a label** in the flow chart to filter the charts of salespeople, stages and
  postponements, and the list of deals. Click a bar in those charts to narrow it further. A second
  click in the same spot undoes either, since no choice moves a bar.
- **See what moved the forecast** in the waterfall above the list of deals, with each salesperson's
  effect beside it. Its switch chooses the team's figure or history's forecast, for the list's
  "Effect" column too. "Clear", the dates and the quarter leave the switch alone. Clicking one of
  the first eight steps or a salesperson is the same as clicking it in the charts above, where
  Changed stage is Still expected. While anything is chosen, this panel has its own "Clear", which
  undoes every choice, as the one beside the small charts does.
- **Click a deal** to see its steps and its effect, its history, and every date that it was promised
  for. A date there has its year unless that's the chosen quarter's.
- **Scroll down to the forecast** for the team's figure against history's, how each did in earlier
  quarters, and the arithmetic. It always covers the whole team, whatever has been clicked.
- **See how far off history has been** from the range around its forecast. That's at the top for the
  second Friday, in the forecast chart as a band, and under the arithmetic in exact dollars.

From 320 px up, by touch or with a mouse, no text is cut off or covered, and nothing scrolls
sideways. A tooltip or a caption can lie over text, but only while the mouse or the keys are on what
it explains. On a narrow screen, the list of deals has fewer columns but always keeps Effect, the
flow chart has no third one, and the salespeople are under the waterfall. There, and on any touch
screen, a ribbon's caption is under the flow chart. Stet's tooltips don't open at a touch, so on a
phone, pick a Friday to read its figures and its range.

In high contrast (forced colors), light or dark, the bars, lines and swatches keep their colors, and
no bar is dimmed. What's chosen is in the theme's highlight color, the ribbons have outlines, and two
lines mark the chosen Fridays in the forecast chart.

The dates, the selection and the switch (`explain=history`) are in the address, so a link shows
someone else the same thing. A link gets week 0 only if it says 0. One such as `?to=3` or `?from=-4`
starts from week 1.

A screen reader hears each thumb's date in its name. Its value is the week's number in the quarter,
since Stet's slider can't give a value in words.

## What its words mean

- A **quarter** ends on its 13th Friday. Both snapshots are from one quarter of 2026, and the newest
  is December 11.
- A quarter's **week 0** is the last Friday of the quarter before, and is `from=0` in the address.
  Nothing has been won yet, since a deal that's won that day belongs to the quarter before. All else
  goes by the chosen quarter: what's expected, the target, "pushed out" and "Quarter ends".
- **Expected** money is the full size of the open deals that are due by the chosen quarter's end.
- A deal is **followed** if any snapshot from the first to the second expected it, or if it was won
  between them. Its **fate** is what the second shows: won, lost, pushed out or still expected. So a
  deal that was pushed out and then lost is lost.
- A deal that was lost after the first snapshot and by the second, but isn't followed, is **not in
  this chart**. A line under the chart gives the number of those, if there are any, and their final
  size. Clicks don't change it, and it's in no other total.
- **Resizing isn't a fate.** A deal that's cut from $100k to $80k and then won sends $80k to Won and
  $20k to Shrank. Growth comes in on a ribbon of its own.
- A deal that joined the quarter midway is **new** if the first snapshot didn't have it, and starts
  with the size and stage that it was opened with. Otherwise it was **pulled in**, and starts with
  those of the first snapshot.
- A **postponement** is any move of the close date to a later week, from the deal's opening to the
  second snapshot.
- **Won on time** means won on or before the close date that the deal was opened with. Any other win
  is **after a delay**, whether or not the deal was postponed.
- A deal has **moved up a stage** if it ends at a later one than it started at. One that moved back
  is under "No progress".
- In the list of deals, **In selection** is the column that adds up to what was clicked. Until part
  of the flow chart is chosen, a deal counts for the larger of its two sizes.
- **The team's figure** is what's been won, plus the expected deals at the team's fixed odds for
  each stage.
- **History's forecast** replaces those odds with real ones: of the deals that were expected at that
  stage in the same week of earlier quarters, the share that was won by that quarter's end. A stage
  with no history counts for nothing, and reads "History –". It adds the average that those quarters
  later won from deals that weren't yet expected, since it ran low without them. The team's figure
  has no such allowance.
- A **forecast in week 0** learns from week 0 of every earlier quarter, including the one that ends
  that day. Q1 2025's week 0 is before the records, so it has no deals, and all of that quarter's
  wins are latecomers.
- The track record marks a quarter **little history** if its forecast had fewer than two earlier
  quarters to learn from.

## The range around history's forecast

- History's **miss** in a quarter is its forecast in the same week of that quarter, less what that
  quarter won in the end.
- The **worst miss** is the largest, high or low, and a tie goes to the newer quarter. It's taken
  over every quarter that had finished by the forecast's own Friday, apart from those with little
  history. So a past date's range knows nothing of later quarters, and week 0 counts the quarter that
  ends that day. A quarter counts even if it's too old for the track record.
- The **range** is history's forecast, give or take the worst miss, except that its low end stops at
  what's been won. It must always contain history's forecast, and never go below what had been won.
- With no quarter to go by, or a worst miss of $0, there's **no range**, and the band narrows to the
  line. That's so in every week 13.
- It covers the whole team, whatever has been clicked, and the team's figure has none. The page never
  calls it likely or certain, since a quarter can end outside it.

## What moved the forecast

A size's **worth** at a stage is that size times the stage's odds, rounded down to a dollar. The odds
are the team's, or history's close rates as of the first Friday. With no history, it's worth nothing.
Each followed deal adds to these eight **steps**, by its fate in the flow chart, and its **effect**
is their sum. Worth is at the deal's starting stage, unless another is named.

| Step | What a deal adds |
|-|-|
| New deals, Pulled in | Its starting size's worth |
| Grew, Shrank | Its final size's worth, less its starting size's |
| Won | Its final size, less that size's worth |
| Changed stage | If it's still expected, its final size's worth at its final stage, less that size's worth |
| Pushed out, Lost | Minus its final size's worth |

- History has two more steps, which belong to no deal. **Close rates changed** is the second Friday's
  expected money at that Friday's rates, less the same money at the first Friday's, each rounded down
  stage by stage. **Usual latecomers** is the change in the allowance.
- **Rounding** is what's left over, since a forecast rounds each stage and a step rounds each deal.
  Its line is left out at $0. The first figure, the steps and Rounding must add up exactly to the
  second figure, and Rounding must be at most a dollar for each followed deal, either way.
- Choosing a salesperson, a stage or a number of postponements narrows the eight steps to those
  deals, and **All other deals** follows with the rest. The other amounts stay the whole team's.
  Choosing part of the flow chart changes no amount in the panel.
- The waterfall's scale doesn't start at $0, or most steps would be too thin to see. A note says so,
  and the two figures' bars have a break in them.
- The salespeople are lowest first, with ties in order of name. A stage or postponements narrow
  their chart, and a salesperson doesn't.
- In the list of deals, **Effect** is the deal's whole effect, whatever has been clicked. So the
  total in its heading, which ignores the search and the page, needn't match the step that was
  clicked: the deals under Lost bring their resizing too.

## What's proved

These hold for any deals and any two snapshots of a quarter, including its week 0, and not just the
invented ones. A sum too large for 64 bits would give an error, and not a wrong answer.

The proofs cover the numbers as they're worked out. Putting each one in the right place on the
screen, as text or as a bar, is only tested. For example, a deal's sizes before and after are proved,
but only tests check that the list writes each in its own column.

- **A snapshot shows a deal as it stood that week:** its size, stage and close date, and its own
  outcome once that has come. Whether it was expected, won or postponed follows from those weekly
  records, as described above (`deals.stet`, `calendar.stet`).
- **Each deal has exactly one fate.** A followed deal appears once and any other not at all, and its
  fate, final size and final stage are those of the second snapshot. It also has the right
  salesperson, postponements, starting size and stage, and the right labels in the flow chart's first
  and third columns (`fates.stet`).
- **Changes in size are shown separately.** A deal enters at its old size and reaches its fate at
  its new one. The difference is under Grew or Shrank, and none is under another fate. That
  difference is the sum of its weekly changes, even if it joined midway (`balance.stet`).
- **The totals agree.** What goes into the flow chart comes out, each bar is the sum of its ribbons,
  and the third column adds up to each fate. Every bar of the first two columns matches a total
  that's worked out straight from the snapshots, and no ribbon that has money is left out. The sum
  that's written under the chart is only tested (`balance.stet`, `flow_layout.stet`).
- **From week 0, Won is exactly what the quarter had won** by the second snapshot (`balance.stet`).
- **Each loss is counted once.** A deal that was lost between the snapshots is under Lost or in the
  line below the chart, and never both. Together they have all of those deals, at their final sizes,
  and no others (`other_losses.stet`).
- **The small charts add up to what was clicked,** in money and in deals, except that a click in a
  small chart doesn't narrow that same chart. Each bar has just its own deals, and its colored pieces
  add up to it (`filters.stet`, `subtotals.stet`).
- **The list of deals is complete, and adds up to what was clicked.** A deal with any of that money
  is in it once, with its own figures, and the largest share is first (`deal_rows.stet`).
- **No finding is dropped,** however small. The findings are the cards under the flow chart. Each has
  the right amounts, and names no salesperson or stage while another had more (`findings.stet`).
- **A deal's history stops at the second snapshot.** It has as many postponements as the deal's row,
  has a line for a win or a loss just when there was one, and leaves out no promised date. Each
  line's own date and words are only tested (`diary.stet`).
- **Both forecasts are worked out as described above.** Each stage's expected money is taken at the
  team's odds or at its close rate, and rounded down to a dollar. The close rates and the allowance
  count the right deals, and no past win is in both. Neither forecast is less than what's been won,
  or more than that plus all that's expected and any allowance (`forecast.stet`, `close_rates.stet`,
  `latecomers.stet`).
- **A forecast has no hindsight.** Its totals and close rates are just what they'd be with every
  later deal, entry and outcome erased. The track record uses those same forecasts, and only quarters
  that had ended (`forecast.stet`, `hindsight.stet`, `trials.stet`).
- **A range always contains history's forecast, and never goes below what had been won.** Its ends
  and its worst miss are as described above, and a tie goes to the newer quarter. It goes only by
  quarters that had ended by its Friday, and not by those with little history. There's a range if
  history missed in any of them, and otherwise there's none (`ranges.stet`).
- **The waterfall adds up,** for either forecast and any selection. The first figure, the steps and
  Rounding come to exactly the second figure. Every step is there, in order, with the amount that's
  described above, and Rounding is at most a dollar for each followed deal, either way
  (`waterfall.stet`, `rounding.stet`).
- **A deal has the same one fate in the waterfall as in the flow chart.** It adds to a step only if
  it's under that step's label there. Won is never negative, and Lost is never positive. Its history
  has every step that isn't $0 and no other, and they add up to its effect (`effects.stet`).
- **Each salesperson has just their own deals' effects.** The salespeople are lowest first, and then
  by name. Each row of the list has its deal's whole effect, and the rows add up to the effect of all
  the chosen deals (`waterfall.stet`, `deal_rows.stet`).

## What's only tested

- That each view is given the right quarter, dates, target, forecast, range and selection, and shows
  what it's given. That includes the table's sorting, and its pages and search, which can hide rows
  of the proved list. Views are only tried on the invented deals, so one that hid amounts smaller
  than any of theirs would pass.
- The headline's rise or fall, the gap to the target, and every percentage that's worked out for the
  screen, such as "22% high" in the track record.
- The numbers that were chosen for the team's odds and the targets, the labels, the findings'
  sentences, the other lines of a deal's history, and how money and dates are written.
- Which quarters are marked "little history", and the wording of the line under the chart.
- That the dates in a deal's history have their years and are clear of the "Quarter ends" line, for
  a sample of the often-postponed and the pushed-out deals (`every_history.tests`).
- That each thumb's name has its date. No real screen reader has been tried.
- That the layout's ribbons are drawn and cover their bars, and where everything else is placed.
- That the waterfall's clicks, keys, switch and "Clear" work, that it fits a phone, and that its line
  for Rounding is left out at $0.
- That the band follows the ranges, fits inside the chart and narrows to the line, and how a range
  and its worst miss are worded.
- That Tab reaches every tooltip, and that a deal's history closes when Back changes the list.
- That no choice moves a bar, for a sample of choices, dates and widths, by touch and with a mouse
  (`second_click.tests`).
- That no text is cut off or covered, on seven screens at 74 widths from 320 to 1,920 px
  (`test/nothing_hidden.mjs`, `fit.tests`).
- That every text, bar, swatch and choice stands out in light and dark high contrast, on four screens
  (`test/high_contrast.mjs`). The ribbons' outlines, the band and the slider were only looked at.

Touch and high contrast are Chromium's emulations, and no real device has been tried. The text was
measured in Liberation Sans, and a much wider font may not fit everywhere. The two scripts drive
Chromium themselves, since a page test can't force colors or measure a line of text.

`model.tests` is a plain second version of the rules, which calls none of the page's code. In each of
the four quarters, `every_flow.tests` and `every_forecast.tests` compare the page with it: every
week's forecasts and range, the flow for each week and from weeks 0 and 1 to each Friday, and for one
pair of dates, the small charts and every row behind each ribbon. `every_waterfall.tests` does so for
what moved both forecasts, with three pairs of dates and five selections. Other pairs of dates aren't
all read back. The other page tests have fixed figures, so changing the invented deals means working
those out again.

Nothing proves that a forecast is right, which is why the page shows each one's record. Nor does
anything prove that a quarter will end inside its range.

## The code

It's in site/src. The rules are in `calendar`, `deals`, `fates`, `flow`, `other_losses`, `filters`,
`deal_rows`, `findings`, `diary`, `close_rates`, `latecomers`, `forecast`, `trials`, `ranges`,
`effects` and `waterfall`, which is a good order to read them in. `company` invents the deals, and
`app` puts the views together. Any text that follows the selection and lies above a bar has to keep
room for its longest wording, by `room`.

The page uses Stet's look, data table, range slider, tabs, sheet, tooltips and icons. There's no part
for charts, so those are drawn by hand. Ribbons have their own caption in place of a tooltip, which
appears beside an element's box and so landed on the wrong ribbon. The quarter is picked with the
look's segmented buttons and not with tabs, since it changes the whole page and not one panel. So is
the forecast to explain, which changes the list of deals too.
