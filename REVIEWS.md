# Reviews

The ticket "Pasted quotes are doubled, dropped or mixed up" fixed what's marked *Fixed* below. Bug 4
and the second half of bug 6 are still open. The owner has decided the other questions: the page
stays as it is.

## 2027-01-09, at 612a0e3

I used the built page in headless Chromium 156, with the browser's own clipboard, key, mouse and
touch input. Bugs 1 and 2 need that input, and the page tests don't show them.

- **Figures.** On about 1,800 random lines and tables, a quarter of them at the limits, I worked out
  the cost, worst loss, best gain, break-evens and warning from the listed rows, in exact fractions.
  I did so with shares, interest, rows unticked and ticked again, and after *Cap the loss*. All
  agreed, and nothing panicked. I didn't check which way or split is the cheapest.
- **Quotes.** I tried about 50 tables: titles, separators, decimal commas, the share's row, and one
  table twice. With 2,000 strikes, no step took over 2 s.
- **The page.** I tried bad entries, abandoned drags, Undo and Redo, Copy, new strikes, two tabs, a
  save that was cut short, and full storage.

### Bugs, worst first

**1. A table that's pasted on the page arrives twice, and is refused.** *Fixed.* Copy these lines,
open the page and press Ctrl+V, with the focus anywhere but in a text field.

    strike call_bid call_ask put_bid put_ask
    95 8.70 8.90 3.73 3.87
    100 5.95 6.15 5.95 6.15

- Right: the dialog has the table once, and reads 4 quotes. README.md says "Paste quotes anywhere on
  the page".
- Seen: it has the table twice, with "Line 5: The $95 call is already quoted." and two more mistakes,
  and *Use these quotes* is disabled. Every table that opened the dialog this way was refused, and
  Shift+Insert does the same. Pressing *Paste quotes* first, and then pasting, works.

**2. On a touch screen, a typed number goes to the wrong corner, or is lost.** *Fixed.* On the first
screen, tap the corner at $110, and type 500 in *Pays $*. Without pressing Enter, tap the line at
$80.

- Right: the $110 corner pays $500 and you pay $665, as after Enter. A tap on the line only adds a
  corner that leaves it the same.
- Seen: the **$100** corner pays $500, the $110 corner still pays $1,700, and you pay $735. That's
  saved, with no message.
- Type into the $100 corner instead, in *Pays $* or *Price $*, and the entry is lost with no message.
  With a mouse, or a tap to the right of the corner, it's kept.

**3. An ordinary title swaps the calls and the puts.** *Fixed.* Press *Paste quotes*, use this
table, and press *Call*.

    Put call parity exercise
    Bid Ask Strike Bid Ask
    8.70 8.90 95 3.73 3.87
    3.93 4.07 105 8.90 9.10

- Right: the $95 call costs $890, as it does with no title, or else the table is refused, as it is
  with tabs between the cells. The title doesn't say which side is which. README.md says that the
  calls are then on the left, or that a table whose titles leave that in doubt isn't used.
- Seen: it's taken with no message, and the $95 call costs **$387**, which is the put's price. With
  the sample's rows under that title, *Bull spread* brings in $1,015 and "gains at every price".
- `Puts vs calls` does the same, as does `Protective put, covered call` with spaces or with commas
  between the cells.

**4. Using the same quotes again ticks every row, and adds an empty step to Undo.** *Open.* Use this
table, press *Call* and untick its row. Then press *Edit quotes* and, with nothing changed, *Use
these quotes*.

    type,strike,bid,ask
    call,95,8.70,8.90
    call,105,3.93,4.07
    put,95,3.73,3.87
    put,105,8.90,9.10

- Right: the row stays unticked, as it does on the sample. README.md says that an entry that changes
  nothing leaves the ticks alone.
- Seen: the row is ticked again, and the next Undo changes nothing that shows.

### For the owner to decide

- **Should the drawn line stay still on the screen when a row is unticked?** The ticket says that it
  "doesn't move", and README.md lets the scale change. On *Bull spread*, unticking the $110 call
  drops the top corner by 135 pixels, which is half the line's height.
- **Should the risks say that a miss comes from a row that's left out?** That same untick gives
  "Whole lots miss your line", though whole lots build it exactly.
- **Should a pick hold when it's also the cheapest?** On *Bull spread*, pick *Calls* and set 5%. The
  positions change to *Puts*, since picking the cheapest counts as no pick.
- **Should quotes that are plainly misread get a warning?** You've settled that they get no check for
  sense. Each of these is taken, and only the preview shows it:
  - With no headings, bug 3's two rows give a $3.93 call that costs $10,500.
  - `Puts, Bid, Ask, Strike, Calls, Bid, Ask` as headings is read with the calls on the left. So is a
    table under the title `Calls on the right, puts on the left`.
  - With semicolons and decimal commas, `8,700` is $8,700 and not $8.70.
  - *Fixed.* An `expiry` column is ignored, so a March $95 call and a December $105 call share one
    expiry.
  - *Fixed.* `Shares 99.95 100.05` or `share: 99.95 100.05` above the headings is passed over as a
    title.
- **Should the page say when saved work can't be read?** With the save cut short, it opens on the
  first screen with no message.

## 2027-01-09, again, at 17ef8cf

The code is the same as above, so those four bugs are still open. I used the built page in headless
Chromium, and looked where that review didn't.

- **The ways.** On about 3,000 random lines and tables of up to five strikes, with gaps, shares and
  interest, I checked *Fewest lots* and *With shares* by trying every mix and every split. I also
  checked the way in use, the cards' "more" amounts, the working's slopes, the lots sold and the cost
  of backing out. All agreed. *Add corner* changed no figure, and about 1,700 uses of *Cap the loss*
  each limited the loss and kept the line up to the highest call.
- **Editing.** About 4,000 random drags, clicks, keys, entries, reloads, Undos and Redos, with strikes
  from $0.01 to $100,000, gave no panic and lost no work.
- **Quotes.** I tried 45 more tables, including one table under another, and mixed separators.
- **The page.** I tried odd text in the corner's fields, clicks while an entry is unfinished, Escape
  again and again in the dialog, Back after a change in another tab, and a drag with two fingers.

### Bugs, worst first

**5. Adding rows from a spreadsheet drops every quote above them.** *Fixed.* On the sample, press
*Bull spread* and then *Edit quotes*. Paste these lines at the end, with tabs between the cells as a
spreadsheet gives them, and press *Use these quotes*.

    Strike	Call bid	Call ask	Put bid	Put ask
    130	0.25	0.29	29.90	30.60
    135	0.12	0.16	34.80	35.60

- Right: all 26 quotes are read and you still pay $985, or else the table is refused, as it is at
  line 13 if those cells have spaces between them. README.md says that a table with a mistake isn't
  used, and that you're told the line. Only titles are passed over, and these are rows of quotes.
- Seen: no mistake is shown, and the preview reads 4 quotes. The other 22 are gone, from *Edit
  quotes* too. The line is moved to $131.50 and $133.50, there are no positions, and you pay $0.
  That's saved. Undo brings the quotes back, but only until a reload.
- Semicolons do the same. So does one row such as `call 90 12.05 12.35`, typed above the headings of
  a table that has tabs: that call isn't listed, and nothing says so.

**6. Minor: the drag or click that follows a typed number is lost.** The number is kept each time,
and a second try works.

- *Fixed,* along with bug 2. On the first screen, with a mouse, click the $110 corner and type 1800
  in *Pays $*. Without pressing Enter, drag the $90 corner to $80. Right: it moves, as it does on
  the second try. Seen: it stays at $90 for the whole drag.
- *Open.* On the first screen, in a 1366 × 768 window, type 5 in *Interest, % a year*, and click
  *Edit quotes* without pressing Enter. Right: the dialog opens, as it does after typing the days.
  Seen: the button moves 18 pixels during the click, and nothing opens.

### For the owner to decide

- **Should *Calls* tilt the left end at another strike, if its first bend has no put?** Use these
  rows and press *Risk reversal*. *Calls* says "It needs a $90 put, which isn't quoted". But *Fewest
  lots* builds the line with a call at each bend, and tilts it with a $100 put and call.

      90 12.05 12.35 - -
      100 5.95 6.15 5.95 6.15
      110 2.50 2.60 12.40 12.70

- **Should a held arrow key be one step for Undo?** Each repeat is a step, and only 200 are kept. On
  *Condor*, 300 repeats of Up take a corner from $1,000 to $331,600. Undo then stops at $7,000, and
  all earlier work is out of its reach.
- **Should a finger be able to drag the line up or down?** The page says to drag "the line to bend
  it". On a touch screen that scrolls the page, unless you tap first to make a corner.
- **Should a title between rows of quotes be a mistake?** In a spreadsheet headed `Strike`, `Call
  bid` and `Call ask`, a row with only `Puts` in its first cell is passed over, and the rows under it
  are read as calls. Only the preview shows it.
