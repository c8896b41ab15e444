# Where the Pipeline Went

Six weeks ago the quarter looked safe, and the sales director wants to know what happened. This page
compares two weekly snapshots of an invented company's deals, shows where the expected money went,
and asks whether history could have seen it coming. It's written in Stet, and runs in the browser
with no server.

## Try it

You need Stet, and Node 22.15 or later. Run this in the project's folder:

    stet run --watch

1. Open the address that it prints, which is usually http://127.0.0.1:8080. The page compares Oct 30
   with Dec 11, and its headline is "The team’s figure fell $2.19M in 6 weeks".
2. In the flow chart, click "Pushed out $2,921k". The small charts now show whose money that was, and
   Marcus Bell has the most, with $1,150k.
3. Click "Marcus Bell" under Salesperson. Further down, "Deal by deal" reads "Pushed out: $1,150k in
   13 deals · Marcus Bell", and starts with Saltmarsh Press, at $229k.
4. Click "Saltmarsh Press". Its history shows that it was postponed from Nov 13 to Jan 22, 2027, and
   that its effect on the team's figure was −$137,400.

To look at other weeks, pick a quarter and two Fridays at the top, or drag a thumb of the slider. To
review a whole quarter, start from the first date on offer. Below the deals, the page sets the team's
figure against history's forecast, with each one's track record and the arithmetic.

These are the other commands:

    stet test --scripts    # runs the tests and the scripts in test/, which need Chromium
    stet prove             # proves the claims
    stet release           # writes the site to site/dist

## What's proved

These must always hold. They're proved for any deals and any two snapshots of a quarter, and not just
the invented ones. A sum too large for 64 bits would give an error, and not a wrong answer. The words
are explained under [The rules](#the-rules).

- **A snapshot shows a deal as it stood that week,** and shows its outcome only once that has come
  (`deals`, `calendar`).
- **Each followed deal has exactly one fate,** and no other deal has one. Its sizes, stages,
  salesperson, postponements and labels follow the rules (`fates`).
- **Changes in size are shown separately.** Each is the sum of the deal's weekly changes, and is all
  under Grew or Shrank (`balance`).
- **The totals agree.** What goes into the flow chart comes out, each bar is the sum of its ribbons,
  and no ribbon that has money is left out. The first two columns match the snapshots, and the third
  adds up to each fate. From week 0, Won is all that the quarter had won (`balance`, `flow_layout`).
- **Each loss is counted once,** either under Lost or in the line below the chart (`other_losses`).
- **The small charts and the list add up to what's chosen,** in money and in deals. Each bar has just
  its own deals, and its colored pieces fill it. The list has each chosen deal once, with its own
  figures and in order (`filters`, `subtotals`, `deal_rows`).
- **No finding is dropped,** however small. Each has the right amounts, and names no salesperson or
  stage while another had more (`findings`).
- **A deal's history stops at the second snapshot.** It leaves out no promised date, and agrees with
  the deal's row on its postponements and on any win or loss (`diary`).
- **Both forecasts follow the rules,** and no past win is in both a close rate and the allowance.
  Neither is less than what's been won, or more than that plus all that's expected and any allowance
  (`forecast`, `close_rates`, `latecomers`).
- **A forecast has no hindsight.** Erasing every later deal, entry and outcome wouldn't change it.
  The track record uses the same forecasts, and only quarters that had ended (`hindsight`, `trials`).
- **A range follows the rules, contains history's forecast, and never goes below what had been won.**
  Each week's range is the one around that week's forecast (`ranges`).
- **The waterfall adds up.** The first figure, the steps and Rounding come to exactly the second
  figure. Every step is there, in order and with the right amount, and Rounding is at most a dollar
  for each followed deal, either way (`waterfall`, `rounding`).
- **A deal has the same fate in the waterfall as in the flow chart.** Won is never negative, and Lost
  is never positive. A deal's steps add up to its effect, and each row and each salesperson has just
  its own effects. The salespeople are in order (`effects`, `waterfall`, `deal_rows`).

Nothing proves that a forecast will come true, which is why the page shows each one's record.

## What's only tested

The proofs cover the numbers as they're worked out. All that puts them on the screen is only tested:

- Tests check that each view is given the right dates, figures and choices, and shows each in its
  place, as text, a bar, a ribbon or the band. They use only the invented deals, so a view that hid
  amounts smaller than any of theirs would pass.
- They check the team's odds, the targets, the labels, the sentences, how money and dates are written,
  and the "little history" mark. They also check what's worked out just for the screen: the headline,
  the gap to the target, the percentages, the sum under the flow chart and the lines of a history.
- They try the clicks, the keys, the tooltips, Back, the thumbs' names, and the list's sorting, pages
  and search.
- They check that no choice moves a bar, for a sample of choices, dates and widths, and that no text
  is hidden, on eight screens at 74 widths from 320 to 1,920 px.
- They check that every text, bar, swatch and choice stands out in high contrast, on four screens.
  The ribbons' outlines, the band and the slider were only looked at there.

`model.tests` is a plain second version of the rules. In each quarter, the `every_*.tests` files
compare the page with it for every week's forecasts and range, and for a sample of the pairs of dates,
the choices and the deals' histories. The other page tests have fixed figures, so changing the
invented deals means working those out again.

## Limits

- A quarter can end outside its range, which may go by only a few quarters.
- A tap opens no tooltip. On a phone, pick a Friday to read its figures and its range.
- A page that's printed without background graphics loses its bars.
- Only Chromium has been tried, with touch and high contrast emulated, and a much wider font than
  Liberation Sans may not fit. No real screen reader has been tried, and Stet's pages are experimental.

## The rules

### Weeks and links

- A **quarter** ends on its 13th Friday. Both snapshots are from one quarter of 2026, and the newest
  is December 11.
- A quarter's **week 0** is the last Friday of the quarter before. Nothing has been won yet, since
  that day's wins belong to the quarter before. All else goes by the chosen quarter: what's expected,
  the target, "pushed out" and "Quarter ends".
- The dates, the choices and the switch (`explain=history`) are in the address, so a link shows
  someone else the same thing. A link gets week 0 only if it says 0, as in `?from=0`. One such as
  `?to=3` or `?from=-4` starts from week 1.

### The flow chart

- **Expected** money is the full size of the open deals that are due by the quarter's end.
- A deal is **followed** if any snapshot from the first to the second expected it, or if it was won
  between them. Its **fate** is what the second shows: won, lost, pushed out or still expected. So a
  deal that was pushed out and then lost is lost.
- A deal that joined midway is **new** if the first snapshot didn't have it, and starts with the size
  and stage that it was opened with. Otherwise it was **pulled in**, and starts with those of the
  first snapshot.
- **Resizing isn't a fate.** A deal that's cut from $100k to $80k and then won sends $80k to Won and
  $20k to Shrank. Growth comes in on a ribbon of its own.
- A deal is **won on time** if it's won on or before the close date that it was opened with. Any other
  win is **after a delay**, whether or not the deal was postponed.
- A deal has **moved up a stage** if it ends at a later one than it started at. One that moved back
  is under "No progress".
- A deal that was lost after the first snapshot and by the second, but isn't followed, is **not in
  this chart**. If there are any, a line under the chart gives their number and their final size.
  Choices don't change that line, and it's in no other total.

### Choosing

- Clicking a ribbon or a label in the flow chart filters the small charts and the list of deals.
  Clicking a bar in a small chart narrows the choice further, but doesn't narrow that same chart.
- A second click in the same spot undoes the first, since no choice moves a bar.
- Clicking a salesperson or one of the first eight steps in "What moved the forecast" is the same as
  clicking it in the charts above, where Changed stage is Still expected.
- While anything is chosen, that panel and the small charts each have a "Clear", which undoes every
  choice.
- The forecasts and their ranges always cover the whole team, whatever is chosen.
- A **postponement** is any move of the close date to a later week, from the deal's opening to the
  second snapshot.
- The **findings** are the cards under the flow chart. Clicking one chooses the deals that it's about.

### The list of deals

- **In selection** is the column that adds up to what's chosen, and its largest amount is first. Until
  part of the flow chart is chosen, a deal counts for the larger of its two sizes.
- **Effect** is the deal's whole effect, whatever is chosen. The heading totals it, ignoring the search
  and the page. That total needn't match a chosen step, since the deals bring their other steps too.
- Clicking a deal opens its **history**, with its steps other than those of $0, its effect, what
  happened to it, and every date that it was promised for. A date there has its year unless that's the
  chosen quarter's. The history closes if Back changes the list.

### The two forecasts

- **The team's figure** is what's been won, plus each stage's expected money at the team's fixed odds,
  rounded down to a dollar.
- **History's forecast** replaces those odds with **close rates**: of the deals that were expected at
  that stage in the same week of earlier quarters, the share that was won by that quarter's end. A
  stage with no history counts for nothing, and reads "History –".
- History alone adds an **allowance** for latecomers, since it ran low without one. That's the average
  that those quarters later won from deals that weren't yet expected.
- A forecast in week 0 learns from week 0 of every earlier quarter, including the one that ends that
  day. Q1 2025's week 0 is before the records, so all of that quarter's wins are latecomers.
- The track record marks a quarter **little history** if its forecast had fewer than two earlier
  quarters to learn from.

### The range

- History's **miss** in a quarter is its forecast in the same week of that quarter, less what that
  quarter won in the end.
- The **worst miss** is the largest, high or low, and a tie goes to the newer quarter. It's taken over
  every quarter that had ended by the forecast's own Friday, apart from those with little history. A
  quarter counts even if it ends that very day, or is too old for the track record.
- The **range** is history's forecast, give or take the worst miss, but its low end stops at what's
  been won. The team's figure has none, and the page never calls it likely or certain.
- The range is shown at the top for the second Friday, as a band in the forecast chart, and in exact
  dollars under the arithmetic.
- With no quarter to go by, or a worst miss of $0, there's no range, and the band narrows to the line.
  That's so in every week 13.

### What moved the forecast

The **switch** chooses which forecast the waterfall and the list's Effect explain. "Clear", the dates
and the quarter leave it alone.

A size's **worth** at a stage is that size times the stage's odds, rounded down to a dollar. The odds
are the team's, or history's close rates as of the first Friday. Each followed deal adds to these
eight **steps**, and its **effect** is their sum. Worth is at the deal's starting stage, unless
another is named.

| Step | What a deal under that label adds |
|-|-|
| New deals, Pulled in | Its starting size's worth |
| Grew, Shrank | Its final size's worth, less its starting size's |
| Won | Its final size, less that size's worth |
| Changed stage | If it's still expected, its final size's worth at its final stage, less that size's worth |
| Pushed out, Lost | Minus its final size's worth |

- History has two more steps, which belong to no deal. **Close rates changed** is the second Friday's
  expected money at that Friday's rates, less the same money at the first Friday's, each rounded down
  stage by stage. **Usual latecomers** is the change in the allowance.
- **Rounding** is what's left over, since a forecast rounds each stage and a step rounds each deal.
  Its line is left out at $0.
- Choosing a salesperson, a stage or a number of postponements narrows the eight steps to those
  deals, and **All other deals** follows with the rest. The other amounts stay the whole team's.
  Choosing part of the flow chart changes no amount in the panel.
- The waterfall's scale doesn't start at $0, or most steps would be too thin to see. A note says so,
  and the two figures' bars have a break in them.
- The salespeople's effects are beside the waterfall, lowest first, with ties in order of name. A stage
  or postponements narrow them, and a salesperson doesn't.

### Screens

- From 320 px up, by touch or with a mouse, no text is cut off or covered, and nothing scrolls
  sideways. A tooltip or a caption may lie over text, but only while the mouse or the keys are on its
  subject.
- On a narrow screen, the list has fewer columns but always keeps Effect, the flow chart has no third
  column, and the salespeople are under the waterfall. There, and on any touch screen, a ribbon's
  caption is under the flow chart.
- In high contrast, light or dark, the bars, lines and swatches keep their colors, and no bar is
  dimmed. What's chosen is in the theme's highlight color, the ribbons have outlines, and two lines
  mark the chosen Fridays in the forecast chart.
- Tab reaches every tooltip. A screen reader hears each thumb's date in its name. The thumb's value is
  the week's number in the quarter, since Stet's slider can't give a value in words.

## The code

The code is in site/src. The rules are in `calendar`, `periods`, `deals`, `fates`, `flow`,
`other_losses`, `filters`, `deal_rows`, `findings`, `diary`, `close_rates`, `latecomers`, `forecast`,
`trials`, `ranges`, `effects` and `waterfall`, which is a good order to read them in. `company` invents
the deals, and `app` puts the views together. The spec functions and `model.tests` are second versions
of the rules, so keep them apart from the code that they check.

The charts share `clear_button`, `lengths` and the classes in site/style.css, and the rules for high
contrast are in site/high_contrast.css. Any text that follows the choices and lies above a bar has to
keep room for its longest wording, by `room`.

A new check of the layout goes in one of these:

| To check that | Add it to |
|-|-|
| a choice moves nothing | `second_click.tests` |
| one part fits, or is clear of another | `fit.tests` |
| no text is hidden on some screen, at any width | test/nothing_hidden.mjs |
| something stands out in high contrast | test/high_contrast.mjs |

The two scripts drive Chromium themselves, since a page test can't force colors or measure a line of
text.

The page uses Stet's look, data table, range slider, tabs, sheet, tooltips and icons. There's no part
for charts, so those are drawn by hand. Ribbons have their own caption, because a tooltip appears
beside an element's box and so landed on the wrong ribbon. The quarter and the switch are segmented
buttons and not tabs, since each changes more than one panel.
