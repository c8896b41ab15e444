# Reviews

## 2027-01-08, at 6c5d438

No wrong figure was found. There are three bugs, all in the layout.

### What was tried

The built page was driven in Chromium, with a mouse and with an emulated touch screen, from 320 to
1,400 px wide. No real phone or screen reader was tried.

- A separate model, written from README.md and the ticket, agreed with the page for all 393 pairs of
  Fridays: the flow chart's first two columns, both waterfalls, Rounding, the salespeople, and the
  ranges at the top and under the workings. It also agreed on the small charts and the list's first
  page for 150 random selections.
- Odd links, Back and Forward, dragging one thumb past the other, a Friday compared with itself,
  sorting by each column, searching, deals' histories, dark mode, and clicking things twice.

### Bugs, worst first

1. **A second click on a small chart's bar can choose a different bar.**
   - Input: on the opening screen, 1,400 px wide, click "3 times or more". Click "Marcus Bell" under
     Salesperson, and then click again without moving the mouse.
   - Right answer: Marcus is no longer chosen (`?delays=often`). README.md says "A second click
     undoes either".
   - What it did: his bar moved down 20 px at the first click, and the second chose Inês Duarte
     (`?delays=often&owner=ines`), so the list showed her deals. On a 390 px touch screen, tapping
     "Marcus Bell" and then "3 times or more" twice ends with "Twice" chosen.
2. **On a phone, "Clear" covers some of the text under its heading.**
   - Input: open `?explain=history&owner=marcus&sink=lost`, the ticket's case 7, on a 375 px touch
     screen, and scroll to "What moved the forecast".
   - Right answer: the button is clear of the sentence, which can be read. The ticket added it for
     phones.
   - What it did: the button hides the top half of "so a win". It covers some of that sentence at
     every width tried from 320 to 600 px. The other "Clear" does the same to the names of what's
     chosen: at 390 px, `?sink=lost&owner=marcus&stage=contract&delays=often` has the end of
     "Contract" under it. Neither happens in a narrow window with a mouse.
3. **On a small phone, the page is wider than the screen.**
   - Input: the opening screen, on a 320 px touch screen.
   - Right answer: it fits, as it does in a 320 px window with a mouse. README.md describes its use
     on a phone.
   - What it did: the page is 363 px wide and scrolls sideways, and the chosen quarter's button is
     cut off at "Q4 2". The heading and switch of "What moved the forecast" run off the edge too.
     The page is still too wide at 344 and 360 px, and fits at 375.

### For the owner to decide

These follow the ticket or README.md, but could hurt a user.

- **Quarters have often ended outside the range, and the page doesn't say that they can.** That's so
  for 11 of the 39 ranges in Q1 to Q3 2026. Q2 ended below its range on every Friday from Apr 10 to
  May 29. On May 15 (`?quarter=q2&to=7`) the range was $4.10M to $4.25M, well above the $3.80M
  target, and the quarter won $3.62M. That range went by just three quarters. Should the page say
  how many it goes by, or that a quarter can end outside it?
- **A tap opens no tooltip.** The ticket asks for the range in each week's tooltip, "on a phone
  too". There, a Friday's numbers can only be read by going back to the top and picking it, and the
  explanations of the three main figures can't be opened by a tap. Is that enough?

## 2027-01-08, at e625686

No wrong figure was found. There are two more bugs, both small, and both in how the page is shown.
The code hasn't changed since the review above, so its three bugs are still open.

### What was tried

This review looked where that one didn't. The built page was driven in Chromium, with touch and high
contrast emulated. No real tablet, Windows machine or screen reader was tried.

- A separate model agreed with the page, for all 393 pairs of Fridays, on the headline, the gap to
  the target, the flow chart's third column, the line of other losses, the findings, the track record
  and the first Friday's workings by stage. Where two stages tie, a finding names just one, as
  README.md allows. The sum under the flow chart always added up.
- The model also agreed on every week's tooltip, on where the lines and the band are drawn, and on
  910 deals' histories: each line, promised date and step, for every deal of each whole quarter.
- After each of 60 runs of 25 quick, random clicks and changes of date, the page was the same as its
  address opened afresh, and nothing had panicked.
- Widths from 375 to 1,920 px, with a mouse and by touch; dragging thumbs that are together or at an
  end; the slider, "Clear" and a deal's history by keyboard; the "Deals" link; whether each ribbon can
  be hit; second clicks on headers, findings, steps and tabs; odd searches; and printing.

### Bugs, worst first

1. **On a tablet, or a phone on its side, a table's last column of money is cut off.**
   - Input: the opening screen on an 820 px touch screen, at "Why the forecasts differ".
   - Right answer: both forecasts can be read side by side, as they can at 768 and 960 px. SPEC.md
     has the page compare them, and this table is that comparison.
   - What it did: all that shows of "By the team" is a few "$" signs, until the table is scrolled
     sideways. At 844 px, $124,050 is cut to "$12". The table is too wide from 769 to 932 px by touch,
     and from 769 to 880 px with a mouse. The list of deals does the same to "Effect" on a 1,376 px
     touch screen, where −$202,300 is cut to "−$202,3", and it's too wide at 780 px too.
2. **In high contrast, what's been chosen can't be read.**
   - Input: open `?owner=marcus`, 1,400 px wide, with forced colors on, as in Windows's contrast
     themes.
   - Right answer: his name and amount, and the two dates, are as legible as the rest.
   - What it did: "Marcus Bell" and his amount are white on pale gray, in the small chart and in
     "Whose it was". In a dark theme, the small chart has them black on dark gray. From and To read
     "Oct…" and "Dec…". The other bars of the small charts, the waterfall and the track record are
     missing, and so are the swatches in the forecast chart's legend.

### For the owner to decide

- **A printed page has no bars.** Printing or saving as a PDF, without "Background graphics", leaves
  the waterfall, the small charts and the track record with only their numbers. The forecast chart's
  legend loses its swatches, so nothing says which line is the team's. Nothing promises printing.
  Will the director want to take this to a meeting?
