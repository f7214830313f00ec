# Draw the Payoff

This page is for junior analysts who are learning to build a payoff from options. You draw what you
want to be paid at each price of a share, and paste some made-up quotes. The page rounds that to
whole lots of options and shares. It lists them with their cost, every break-even price and the
risks that are left.

It has no server, and keeps your work in the browser. It's written in Stet, whose pages are
experimental, and has only been tried in Chromium.

## Try it

Run this with Node 22.15 or later, and open http://127.0.0.1:8080.

    stet run --watch

1. Press *Paste quotes*, paste this table, and press *Use these quotes*. A call pays whatever the
   share's price ends above its strike. You buy one at the ask, and sell it at the bid.

       type  strike    bid    ask
       call      90  12.05  12.35
       call     100   5.95   6.15
       call     110   2.50   2.60

2. Press *Butterfly*. That draws a line that pays $0 up to $90, $1,000 at $100, and $0 from $110 on.
3. Each circle on the line is a corner that you can drag. To place one exactly, click the top one,
   type `2000` in *Pays $* and press Enter.

*Your positions* now lists these, in lots of 100 shares.

| Lots | Per share | Cost |
|-|-|-|
| Buy 2 × $90 call | $12.35 ask | $2,470.00 |
| Sell 4 × $100 call | $5.95 bid | −$2,380.00 |
| Buy 2 × $110 call | $2.60 ask | $520.00 |

You pay $610, which is also the worst loss. The best gain is $1,390, and you break even at $93.05
and $106.95.

## What is proved, and what is only tested

It's proved that the positions are whole lots of what's quoted, bought at the ask and sold at the
bid. If any such positions, with cash, can pay your line exactly, the page's do. It's also proved
that their cost, worst loss, best gain and break-evens are right, and that a loss that grows without
limit always gets a warning.

The proofs begin with your line and your quotes as the page has stored them, and end with the words
that it's given to show. These things are only tested:

- The page reads quotes and typed numbers rightly, and dragging, the keys, Undo and saving work. The
  reader is tested on generated tables too.
- It hands the rules your current work, and shows each answer and the warning under the right name.
  Page tests compare those with answers that were worked out by hand.
- *Fewest lots* and *With shares* find the cheapest of their mixes, and *Cap the loss* limits the
  loss.
- Every calculation finishes, which the proofs assume. The largest inputs don't overflow, even with
  only the purchases or only the sales ticked.

The page checks some things as it runs, whenever such a value is made or loaded, unless the compiler
has proved that it needn't. They are the limits on prices, lots and interest, that corners are in
order, that no bid is above its ask, that no ask is $0, and that no option is quoted twice.

## The rules

A rule that ends with "Proved in" is proved as a whole, in those files of site/src/rules. **Every
other rule is only tested.** The rules use these words:

- *Your line* is the one that you draw. It's the payoff at expiry, before cost. Gains, losses and
  break-evens are after cost and interest.
- A *turn* is a price at which your line's slope changes. A corner needn't be one.
- The *rounded line* is your line once it's been moved to listed strikes and whole lots. A *bend* is
  a strike at which its slope changes.
- A *way* is one of the five sets of positions that the page compares.
- Prices are whole cents, up to $100,000. *Every price* means from zero up, and not just those on
  the chart.

### Drawing the line

- Drag a circle to move a corner, a diamond to tilt an end, or the line to add a corner. A line has
  up to 24 corners, each within $10,000,000 of zero.
- A circle or a diamond that's selected takes the arrow keys, which go further with Shift. Delete or
  Backspace removes a corner, and Enter goes to the numbers. Escape abandons a drag, and Ctrl+Z
  undoes.
- A typed number goes to the corner or the end that it was typed for, whether you press Enter or go
  straight to the chart. That press then goes on, but only makes a corner if the new line is under
  it.
- Point at a chart to read out what each line pays at a price. The slider that Tab reaches after the
  corners and the ends does the same.
- A new corner goes to the closest price at which the line pays whole cents, so that it doesn't
  turn. There may be no such price between corners that aren't in whole dollars, or where the line
  is past the largest payoff. There a click adds nothing, though a drag still makes a corner, and
  *Add corner* goes to the next longest stretch.
- *Add corner* checks each time that its corner lies exactly on your line. That check is right, and
  the other corners and the ends stay as they were. *Proved in drawing.*
- Every turn above $0 is found, and nothing else is taken for one. Your line's height at any price
  is read to the nearest cent. *Proved in drawing.*
- Prices don't go below zero, so a corner at $0 isn't a turn. The line starts there, whatever slope
  its left end was given.
- A corner that isn't a turn stays on the chart to be dragged, but has no effect on the positions,
  the cash or the figures, with either choice of where to trade. Nor does it affect moving the line
  or capping the loss, though they drop such a corner if it no longer fits. The proofs don't cover
  this, since they leave ties open, such as two turns that are equally close to zero.

### Starting from a shape

- A shape's corners are spaced around today's price, and go to the nearest strikes if that gives
  each its own.
- Whenever the listed strikes allow wings of equal width, *Butterfly* and *Condor* are drawn with
  them, on listed strikes, and the line pays $0 at both ends. *Proved in shapes and wings.*
- To get those wings, with each corner on its own strike, the inner corners move the fewest dollars
  in all, and then the outer ones. A tie goes to the lower strikes, comparing from the left. The
  positions then pay $0 at both ends too. If no strikes give equal wings, the corners don't move.

### Quotes

**The table**

- Paste a table anywhere on the page, with Ctrl+V or Shift+Insert. The preview shows what was read,
  and the table isn't saved until you use it. One with a mistake can't be used, and you're told the
  line.
- The columns are `strike, call bid, call ask, put bid, put ask` or `type, strike, bid, ask`. They
  may come in any order if they have headings.
- An option isn't listed if both of its prices are empty. Nor is it if both are $0, which means that
  it has no market, and the preview says how many of those there were. A $0 bid under a higher ask
  is listed, and a bid above its ask is a mistake.
- A table has one expiry. In a column headed `expiry`, `expiration` or `exp`, in any case, the first
  cell that differs from an earlier one is a mistake, even in a row that lists no option. Cells are
  compared as text, ignoring case, empty cells and dashes, so one date that's written in two ways
  counts as two.

**The share's row**

- Quote the share with one more row, anywhere in the table, as in `share 99.95 100.05`. The bid
  comes first, and `stock` will do as the name, in any case. Empty cells and dashes are ignored, and
  the row needn't be separated as the others are.
- Its prices follow the options' rules, so `share 0 0` isn't listed, and the preview says so.
- A second such row is a mistake, even if either isn't listed, and a table still needs an option. A
  table without the row removes the share, and the sample has none.
- A line with both prices in some other form, such as `Shares 99.95 100.05`, is a mistake. Above the
  headings, `Stock options` and `Share price 100` are titles.

**Titles**

- Titles above the headings are passed over, and so is a row that has every cell but no prices. A
  row of quotes is never taken for either, however its cells are separated. If it can't be read with
  the rest, the table is refused at its line. "Limits" has the one known exception.
- A line counts as a row of quotes if it would give a quote under the headings, with any separator.
  It also does if it has numbers side by side that read as prices:
  - Two or more do if the line has no other words, as in `90 12 13`, or if they end it after a name
    such as `call` or `shares`.
  - Among other words, it takes two with decimals, three with a decimal or such a name, or any five.
- Other numbers are a title's, as in `XYZ options 19 March 2027, spot 100`. So a title such as
  `Range 92.50 107.50` has to be removed, and `XYZ 90 12 13` is only a row if it fits the headings.

**Which side has the calls**

- With plain `bid, ask` on each side of the strike, the calls are on the left. Only a title with
  nothing but the names of the two sides can put the puts there, as `Puts Calls`,
  `Put Put Call Call` and `P C` do. A title of just the names decides, whatever the others say. Of
  several, the last one does.
- Without one, a title that names puts before calls gets the table refused at its line, and you're
  told to add `Calls Puts` or `Puts Calls`. That goes for `Put options  Call options` too, since it
  has another word.
- A title that names only one kind also leaves the sides in doubt and gets the table refused, unless
  another has the calls over the left and the puts over the right.

**Today's price**

- Today's price is a listed strike. With the share quoted, it's the one nearest the share's
  midpoint, and the lower on a tie. *Proved in quotes.*
- With no share quoted, it's the strike whose call and put cost most nearly the same. If no strike
  has both, it's the middle one.

**New strikes**

- If new strikes lie wholly to one side of your line's turns, the line moves to them, and is scaled
  as they are. One that never turns goes by today's price. Whatever lands below $0 is cut off, and
  the left end takes the slope that the line then starts with, to the nearest whole number.
- The line stays where it is if the old strikes were at least as far from it, or if moving would
  break the limits on its prices and payoffs.

### Lots and interest

- A lot is 100 shares, or any whole number from 1 to 1,000.
- The rate is from 0 to 100% a year, with two decimals, and the days to expiry are a whole number
  from 1 to 3,650. They start at 0% and 90. The rate isn't read from the quotes.
- A bad entry in any of the three fields isn't used, and you're told what's allowed. Only the shares
  in a lot may have a plus sign, so `+10` is used there and `+30` is refused for the days.
- All three are saved, can be undone and survive new quotes.
- Money grows by 1 + rate × days ÷ 365, whether it's set aside or borrowed, and each way is costed
  at the rate and the days that you entered. *Proved in interest, work and recipes.*
- The total cost today is the net cost of the options and shares, plus the cash divided by the
  growth. Profit is what they pay, less their net cost times the growth. Each of the two is rounded
  once to the nearest cent, with halves away from zero, and at 0% neither changes. *Proved in ticket
  and interest.*
- Cash never makes a gain or a loss, at any rate. The same trades have the same profit with any
  cash, and cash alone has none. *Proved in ticket.*
- Above 0%, the positions and the copied text give the rate, the days and any cash both today and at
  expiry, and say that profit is after interest.

### Rounding to strikes and whole lots

You choose where to trade. *Corners only* trades near your turns, and *Any strike* trades more, to
steer back toward your line at every strike.

- If whole lots of the quoted options and shares, with cash, can pay your line exactly at every
  price, a way is found, and each way that's found pays exactly that line. That holds with either
  choice. *Proved in work and fit.*
- Each end slopes by the nearest whole number of lots. A line that never turns is matched at today's
  price. *Proved in fit.*
- *Corners only* bends only at a strike that's the nearest to a turn. Once the turns are moved to
  those strikes, each slope between them is rounded to the nearest whole lots. The rounded line goes
  through the moved turn whose payoff is closest to $0. *Proved in fit.*
- With *Corners only*, a turn below the lowest strike or above the highest counts as a corner at
  that strike, at the height that your line has there. So it doesn't steepen the line between the
  strikes.
- *Any strike* meets your line at the strike nearest the turn whose payoff is closest to $0, and
  works outward. At each further strike, it misses by at most half of what one lot gains from the
  strike before, to the nearest cent. That's $250, with lots of 100 and strikes $5 apart. *Proved in
  fit.*

### The positions and the five ways

- Every position is a whole number of lots of a quoted option, or of the quoted share. *With shares*
  always trades shares, and the other four ways never do. *Proved in recipes and assembly.*
- Purchases cost the ask and sales bring in the bid, so buying and selling back never gains. Nothing
  is bought for $0, since the page checks that no ask is $0. *Proved in ticket.*
- Options and shares can't raise or lower a whole line, so cash that's set aside or borrowed does
  that. It's listed with the positions.
- The *Whole lots* payoff is what the positions and the cash pay. For each way that can be built,
  that's the rounded line, at every price. *Proved in ticket, recipes and assembly.*
- A way is found whenever any whole lots of the quoted options can pay the rounded line, and always
  if the share is quoted or some strike has both a call and a put. *Proved in recipes.*
- The way in use is the one that you picked, if that can be built. Otherwise it's the cheapest of
  the five today. *Proved in recipes.*
- Picking the way that the page would choose counts as no pick, so a later change can switch it.
  That's how to go back to following the cheapest.
- Each card says which calls and puts its way chooses. *Fewest lots* is the cheapest today of the
  mixes that trade least. Of two ways that cost the same, the one with fewer lots is used, and then
  the one with less cash.
- *With shares* takes puts at the lowest few bends, which may be none or all, and calls at the rest,
  or the other kind where that one isn't listed. Whole lots of shares make up the slope, and may be
  bought or shorted.
- Of those splits that trade shares, it takes the cheapest, and then the one with the fewest puts.
  If none does, its card says that the line needs no shares. With no share quoted, the card shows
  the row to add.
- Each position gets a row, on the page and in the copied text. Shares are listed first. They count
  in a way's lots and in the cost of backing out, but not in "You've sold".

### The figures and the risks

These rules hold for the whole trade, and for what remains when rows are unticked.

- The worst loss and the best gain read "Unlimited" if they have no limit. Otherwise each gives the
  most that you can lose or gain at any price, or "None" if you can't. The copied text gives both,
  and the risks give the worst loss. *Proved in extremes, wording, risks and money.*
- Every price with no profit or loss is a break-even, and no other is given as an exact one. Each
  crossing between two cents is found too. They come in order, and the exact ones once each. *Proved
  in break_evens.*
- A break-even that's marked ≈ is a real crossing, rounded to the nearer cent. If there's no
  break-even, the page rightly says whether you gain at every price or lose at every price. *Proved
  in break_evens and wording.*
- No crossing that's marked ≈ is listed twice, though two read alike if a sharp peak crosses zero on
  each side of one cent.
- On a rise, bought shares cover sold calls, and bought calls cover shorted shares. There's a
  warning whenever the loss grows without limit, and never otherwise. That's when sold calls or
  shorted shares are left uncovered. The warning gives the true count of each and the true rate of
  loss. It ends the copied text, and comes first among the risks. *Proved in ticket, wording and
  risks.*
- On a fall, shorted shares cover sold puts, and bought puts cover bought shares. Sold puts and
  bought shares are reported whenever they're left uncovered, with their true counts, the cost of
  each $1 fall and the result at $0. *Proved in ticket and risks.*
- The widest gap between your line and the positions is right to the nearest cent, and there's no
  wider one from the lowest strike or turn to the highest. Past those, each end drifts from your
  line at the rate that's given. *Proved in shortfalls and risks.*
- If no miss and no drift is reported, the positions are within half a cent of your line at every
  price. If they pay it exactly, none is reported. *Proved in risks.*
- A lost step is found whenever *Corners only* sends two neighboring turns of different heights to
  one strike, and never otherwise. Only turns from the lowest strike to the highest count. Of
  several steps, it's the tallest, and the lowest on a tie. *Proved in lost_steps.*
- The risks then say "A step is lost", and name those two turns.

Some of the wording is only tested. One part is the price that a warning names, as in "Above $110".
The rate is proved to hold from there outward, but a price further out would meet that too. The rest
is the words for a break-even with no upper end, the copied text's other lines, the working in *From
slopes to contracts*, the lots traded and sold, and the cost of backing out.

### Capping the loss

- *Cap the loss* limits the loss by flattening your line from the highest strike, or from its last
  turn if that's further out or there's no room for another. If that can't be built, it goes by the
  highest strike that has a call instead. If that can't be built either, the page says so, and the
  work and the warning stay, with nothing to undo.
- It checks each time that its line can be built, so it never gives one that can't. It changes
  nothing but the line, and it's never refused if the share is quoted or some strike has both a call
  and a put. *Proved in work.*
- It redraws the whole trade, so with rows unticked it's only offered if the whole trade can lose
  without limit too.

### Leaving positions out

- Each row of *Your positions* has its own tick box. Untick it to see what you'd be left with if
  that order weren't filled. *Put them back* ticks them all.
- Every row starts ticked, and then what remains is the whole trade. Otherwise just the ticked rows
  remain, each with all its lots, and nothing is rebuilt. The cash, the lot size and the interest
  stay as they were. The total cost today is that of the ticked rows, plus what the cash costs
  today. *Proved in trial.*
- Ticking or unticking a row changes no other. What remains depends only on which rows are ticked,
  so ticking one again brings back exactly what was there. *Proved in trial.*
- The count of rows left out is right, and the copied text begins with it if there are any. *Proved
  in trial and wording.*
- The totals, the figures, the break-evens, the *Whole lots* line, the profit chart, the readout and
  the copied text are for what remains. So are the warning and the risks, since leaving out a
  purchase can uncover a sale.
- The five cards, the choice of way and the working describe the whole trade. So do the lots under
  the chart and the marks in the quotes.
- Your line keeps its corners and its slopes. The chart's scale still fits itself to both lines, so
  that what remains is in view.
- Unticking isn't saved and isn't a step for Undo. Whatever is such a step ticks every row again, as
  do Undo, Redo and a change in another tab. An entry that's refused or changes nothing doesn't.
- A drag shows the whole trade once it has changed the line. If it's abandoned, the ticks are as
  they were.

### Old saves

- Work that was saved before the page had interest opens at 0% and 90 days.
- Work that was saved with options at $0 and $0 opens without them, or on the sample quotes if none
  remains. Its line is as it was.

## Limits

There are no fees, dividends or margin. "Cheapest" compares the five ways, and doesn't hunt for free
money in quotes that disagree.

Quotes get no check for sense beyond the rules above. The page takes each of these with no message,
and only the preview can show it:

- A comma before three digits marks thousands. So `8,700` is $8,700 and not $8.70, even in a table
  with semicolons and decimal commas.
- Five columns with no headings are read with the strike first.
- A title's meaning is never read. The calls are taken to be on the left under
  `Calls on the right, puts on the left`, and under the headings
  `Puts, Bid, Ask, Strike, Calls, Bid, Ask`. The title `Put call` alone puts the puts there.
- Under headings for calls, a row with only `Puts` in it is passed over, and the rows below it are
  read as calls.
- Under the headings, a row whose price cells are empty is judged by its words alone. So one that
  was typed into a single cell is passed over if it has words between its numbers, as
  `CBOE 8 x 9 many call 95` does, even if it would fit the headings.
- An expiry isn't noticed in a title, in a symbol, or under another heading such as `Expiry date`.

The page also has these known faults:

- Pressing *Edit quotes* and then *Use these quotes*, with nothing changed, can tick every row again
  and add an empty step to Undo. That happens if the options weren't pasted in the order of their
  strikes, with each call before its put.
- If you type a rate and click *Edit quotes* without pressing Enter, the button can move during the
  click, so that nothing opens. The rate is kept, and a second click works.
- Undo keeps 200 steps, and each repeat of a held arrow key is one. So holding a key can put all
  earlier work out of its reach.
- A finger can't drag the bare line up or down, since that scrolls the page. Tap the line first to
  make a corner, and drag that.
- If the saved work is damaged, the page opens on its first screen with no message.

## The code

    stet test       # The page tests need Chromium.
    stet prove
    stet release    # This writes the site to site/dist.

site/src/rules has the finance, and site/src/chart has the geometry. Neither has any state, which is
in desk.stet. A pasted table is read by rules/quote_table.stet, whose steps are in rules/reader. The
views are in site/src/views, and their styles are in site/styles.

A claim stands on the function that it's about, and the longer lemmas are in site/src/rules/proofs.
Stet keeps the results of its longest searches in proofs/found. A test is beside the code that it
checks, or in site/src if its subject spans the page. The tests' helpers are in browsing.tests for
the page, and in helpers.tests, ladders.tests and old_saves.tests in rules.

The page uses Stet's look, data_table, dialog, toasts, shortcuts, undo and icons. It leaves out
zoomable, since a drag here moves a corner and the axes fit themselves; tooltips, since the readout
follows a price and not an element; and tabs, since the five ways are there to be seen side by side.
The tick boxes aren't data_table's own, since its selection starts empty and is kept in the table,
while the ticks start full and the whole page follows them.
