# Reviews

## 2027-01-08, at 6c5d438

No wrong figure was found. There are three bugs, all in the layout.

### What was tried

The built page was driven in Chromium, with a mouse and with an emulated touch screen, from 320 to
1,400 px wide. No real phone or screen reader was tried.

- A separate model, written from README.md and the ticket, agreed with the page for all 393 pairs of
  Fridays: the flow chart's first two columns, both waterfalls, Rounding, the salespeople, and the
  ranges at the top and under the workings. It also agreed on the small charts and the list's first
  page for 150 random selections.
- Odd links, Back and Forward, dragging one thumb past the other, a Friday compared with itself,
  sorting by each column, searching, deals' histories, dark mode, and clicking things twice.

### Bugs, worst first

1. **A second click on a small chart's bar can choose a different bar.**
   - Input: on the opening screen, 1,400 px wide, click "3 times or more". Click "Marcus Bell" under
     Salesperson, and then click again without moving the mouse.
   - Right answer: Marcus is no longer chosen (`?delays=often`). README.md says "A second click
     undoes either".
   - What it did: his bar moved down 20 px at the first click, and the second chose Inês Duarte
     (`?delays=often&owner=ines`), so the list showed her deals. On a 390 px touch screen, tapping
     "Marcus Bell" and then "3 times or more" twice ends with "Twice" chosen.
2. **On a phone, "Clear" covers some of the text under its heading.**
   - Input: open `?explain=history&owner=marcus&sink=lost`, the ticket's case 7, on a 375 px touch
     screen, and scroll to "What moved the forecast".
   - Right answer: the button is clear of the sentence, which can be read. The ticket added it for
     phones.
   - What it did: the button hides the top half of "so a win". It covers some of that sentence at
     every width tried from 320 to 600 px. The other "Clear" does the same to the names of what's
     chosen: at 390 px, `?sink=lost&owner=marcus&stage=contract&delays=often` has the end of
     "Contract" under it. Neither happens in a narrow window with a mouse.
3. **On a small phone, the page is wider than the screen.**
   - Input: the opening screen, on a 320 px touch screen.
   - Right answer: it fits, as it does in a 320 px window with a mouse. README.md describes its use
     on a phone.
   - What it did: the page is 363 px wide and scrolls sideways, and the chosen quarter's button is
     cut off at "Q4 2". The heading and switch of "What moved the forecast" run off the edge too.
     The page is still too wide at 344 and 360 px, and fits at 375.

### For the owner to decide

These follow the ticket or README.md, but could hurt a user.

- **Quarters have often ended outside the range, and the page doesn't say that they can.** That's so
  for 11 of the 39 ranges in Q1 to Q3 2026. Q2 ended below its range on every Friday from Apr 10 to
  May 29. On May 15 (`?quarter=q2&to=7`) the range was $4.10M to $4.25M, well above the $3.80M
  target, and the quarter won $3.62M. That range went by just three quarters. Should the page say
  how many it goes by, or that a quarter can end outside it?
- **A tap opens no tooltip.** The ticket asks for the range in each week's tooltip, "on a phone
  too". There, a Friday's numbers can only be read by going back to the top and picking it, and the
  explanations of the three main figures can't be opened by a tap. Is that enough?
