# Draw the Payoff

Drag the corners of the payoff you want, and get the options and shares that build it: the
positions, their cost, every break-even price and the risks that are left. It's a page with no
server, for learning with made-up quotes. It's written in Stet, whose pages are experimental, and
has only been tried in Chromium.

    stet run --watch    # serves it on port 8080, and needs Node 22.15 or later
    stet test           # the page tests need Chromium
    stet prove
    stet release        # writes the site to site/dist

## Using it

- **Draw.** Drag a circle to move a corner, a diamond to tilt an end, or the line to add a corner.
  A selected one takes the arrow keys (Shift goes further) and Delete, and Enter goes to its
  numbers. Escape abandons a drag, and Ctrl+Z undoes. Your work is kept in the browser.
  - A typed number goes to the handle that it was typed for, whether you press Enter or go straight
    to the chart. That press then goes on, but only makes a corner if the new line is under it.
- **Start from a shape.** Its corners are spaced around today's price, and go to the nearest strikes
  if that gives each its own. *Butterfly* and *Condor* then get wings of equal width, with each
  corner on its own strike, whenever the listed strikes allow it. The inner corners move the fewest
  dollars in all, and then the outer ones. A tie goes to the lower strikes, comparing from the left.
  If no strikes give equal wings, the corners don't move.
- **Read out** what each line pays at a price by pointing at a chart. The slider that Tab reaches
  after the handles does the same.
- **Paste quotes** anywhere on the page. The columns are `strike, call bid, call ask, put bid,
  put ask` or `type, strike, bid, ask`, in any order if they have headings. Leave out both prices of
  an option that isn't listed. With `bid, ask` on each side of the strike, the calls are on the left
  unless a title says `Puts Calls`. A table with a mistake isn't used, and you're told the line.
  Nor is one whose titles leave the sides in doubt. A table isn't saved until you use it.
  - An option whose bid and ask are both $0 has no market. It isn't listed, just as if both were
    left out, and the preview says how many there were. A $0 bid under a higher ask is listed, and a
    bid above its ask is a mistake.
  - A table has one expiry. In a column headed `expiry`, `expiration` or `exp`, in any case, the
    first cell that differs from an earlier one is a mistake, even in a row that lists no option.
    Cells are compared as text, ignoring case, empty cells and dashes, so one date that's written in
    two ways counts as two. Expiries that are given in any other way aren't noticed, such as in a
    title, in a symbol or under `Expiry date`.
  - Quotes get no other check for sense. `7,100` is read as thousands, and five columns with no
    headings as strike first. The preview shows what was read.
  - Work that was saved with options at $0 and $0 opens without them, or on the sample quotes if
    none remains. Its line is as it was.
- **Quote the share** with one more row, anywhere in the table: `share 99.95 100.05`, bid then ask.
  `stock` will do, in any case. Empty cells and dashes are ignored, and the row needn't be separated
  as the others are. A table without it removes the share, and the sample has none.
  - Its prices follow the options' rules, so `share 0 0` is left out, and the preview says so.
  - A second such row is a mistake, even if either is left out. A table still needs an option.
  - Above the headings, `Stock options` and `Share price 100` are still titles. A line with both
    prices in some other form, such as `Shares 99.95 100.05`, is a mistake.
- **Choose where to trade.** *Corners only* moves each turn to its nearest strike and rounds the
  slopes to whole lots. *Any strike* trades more, to steer back toward your line at every strike.
- **Compare** five ways to build the result. The cheapest is used until you pick another. To go back
  to following the cheapest, pick the one that would be used.
- **Set the interest,** from 0 to 100% a year with two decimals, and the days to expiry, from 1 to
  3,650. They start at 0% and 90, as old saves do. A bad entry isn't used, and you're told what's
  allowed. Both are saved, can be undone and survive new quotes.
- **Set the shares in a lot,** a whole number from 1 to 1,000. It's read as the days are, and a bad
  entry is refused in the same way.
- **Untick a position** to see what you'd be left with if that order weren't filled.

## Titles in a table

- Titles above the headings are passed over, and so is a row that has every cell but no prices. A
  row of quotes is never taken for either, however its cells are separated. If it can't be read with
  the rest, the table is refused at its line.
- A line counts as a row of quotes if it would give a quote under the headings, with any separator.
  It also does if it has numbers side by side that read as prices:
  - two or more with no other words, as in `90 12 13`, or that end the line after a name such as
    `call` or `shares`;
  - two with decimals, three with a decimal or such a name, or any five.
- Other numbers are a title's, as in `XYZ options 19 March 2027, spot 100`. So a title such as `Range
  92.50 107.50` has to be removed, and `XYZ 90 12 13` is only a row if it fits the headings.
- Where the headings don't say which side is which, only a title with nothing but the names of the
  two sides can put the puts on the left. `Puts Calls` does, as do `Put Put Call Call` and `P C`.
  Such a title decides, whatever the others say. Of several, the last one does.
- Without one, a title that names puts before calls gets the table refused at its line, and you're
  told to add `Calls Puts` or `Puts Calls`. That goes for `Put options  Call options` too, since it
  has another word. A title that names only one kind also leaves the sides in doubt, unless another
  has the calls over the left and the puts over the right.
- The limit of that rule is that a title's meaning is never read. Under `Calls on the right, puts on
  the left`, the calls are taken to be on the left, and `Put call` alone puts the puts there. Only
  the preview shows it.

## Leaving positions out

- Each row of *Your positions* has a tick box, and unticking it leaves that whole row out. Nothing
  is rebuilt: the other rows and the cash stay as they were. *Put them back* ticks them all.
- The totals, the figures, the break-evens, the *Whole lots* line, the profit chart, the readout and
  the copied text are for what remains. So are the warning and the risks, since leaving out a
  purchase can uncover a sale. The copied text begins by saying how many rows are left out.
- The five cards, the choice of way and the working describe the whole trade. So do the lots under
  the chart and the marks in the quotes.
- Your line keeps its corners and its slopes. The chart's scale still fits itself to both lines, so
  that what remains is in view.
- *Cap the loss* redraws the whole trade, so it's only offered if that can lose without limit too.
- It's only a trial, which isn't saved and isn't a step for Undo. Whatever is such a step ticks every
  row again, as do Undo, Redo and a change in another tab. An entry that's refused or changes
  nothing doesn't.
- A drag shows the whole trade once it has changed the line. If it's abandoned, the ticks are as they
  were.

## Shares

- Only *With shares* trades them. It takes puts at the lowest few bends (none or all will do) and
  calls at the rest, or the other kind where that one isn't listed. Whole lots of shares make up the
  slope, bought at the ask or shorted at the bid.
- Of the splits that trade shares, it takes the cheapest, and then the one with the fewest puts. If
  none does, the line needs no shares. With no share quoted, its card shows the row to add.
- With a share quoted, every line can be built, and every way pays the same rounded line.
- Shares are listed first. They count in a way's lots and in backing out, but not in "You've sold".
- On a rise, bought shares cover sold calls, and bought calls cover shorted shares. On a fall,
  shorted shares cover sold puts, and bought puts cover bought shares. The warning and the risks
  name what's left. A loss without limit is always stated, and never when it's covered.

## Interest

- Money grows by 1 + rate × days ÷ 365, whether it's set aside or borrowed.
- Cash that's due at expiry costs that amount divided by the growth today. Ways, and the mixes of
  *Fewest lots*, are ranked by their total cost today.
- Profit is what the options and shares pay, less their net cost times the growth. So cash never
  makes a gain or a loss.
- Each of those two amounts is rounded once, to the nearest cent, with halves away from zero.
- Above 0%, the positions and the copied text give the rate, the days and any cash both today and at
  expiry, and say that profit is after interest.

## Which corners count

- A corner at which the line doesn't turn has no effect on the positions, the cash or the figures,
  with either choice of where to trade. It stays on the chart, to be dragged. That goes for moving
  the line and capping the loss too, though they drop such a corner if it no longer fits.
- Prices don't go below zero, so a corner at $0 isn't a turn. The line starts there, whatever slope
  its left end was given. If new strikes move the line, the left end takes the slope that it started
  with, to the nearest whole number.
- A new corner goes to the closest price at which the line pays whole cents, so that it doesn't turn.
  There may be no such price between corners that aren't in whole dollars, or where the line is
  past the largest payoff. There a click adds nothing, though a drag still bends the line, and *Add
  corner* goes to the next longest stretch.
- A line that never turns is matched at today's price.
- *Cap the loss* flattens the line from the highest strike, or from its last turn if that's further
  out or there's no room for another. If that can't be built, it goes by the highest strike that has
  a call instead. If that can't be built either, the page says so, and the work and the warning stay,
  with nothing to undo.
- With *Corners only*, a turn below the lowest strike or above the highest counts as a corner at that
  strike, at the height that the drawn line has there. So it doesn't steepen the line between the
  strikes.
- With *Corners only*, two neighboring turns of different heights may go to one strike, which loses
  the step between them. The risks then say "A step is lost", and name the pair whose heights differ
  most, or the lowest on a tie. Only turns from the lowest strike to the highest count.

## The rules, and how they're checked

The rules in these tables are proved, for any calculation that finishes. The proofs begin with your
line and your quotes as the page has stored them, and end with the words that it's given to show.
So they can't tell if the quotes were misread, or if a typed number went to the wrong corner. Those
are only tested.

Prices are whole cents, and "every price" means from zero up, and not just those on the chart. A
*turn* is a price at which your line's slope changes. The *rounded line* is your line once it's been
moved to listed strikes and whole lots. "Where" names the files in site/src/rules.

| From your line to the rounded line | Where |
|-|-|
| Every turn above $0 is found, and nothing else is taken for one. Your line's height at any price is read to the nearest cent. | drawing |
| *Add corner* checks each time that its corner lies exactly on your line. That check is right, and the other corners and the ends stay as they were. Finding a place that passes is only tested. | drawing |
| Whenever the listed strikes allow equal wings, *Butterfly* and *Condor* are drawn with them, on listed strikes, and the drawn line pays $0 at both ends. | shapes, wings |
| If whole lots of the quoted options and shares, with cash, can pay your line exactly at every price, a way is found, and each way that's found pays exactly that line. That holds with either choice of where to trade. | work, fit |
| With a share quoted, today's price is the strike nearest its midpoint, and the lower on a tie. | quotes |
| Each end slopes by the nearest whole number of lots. A line that never turns is matched at today's price. | fit |
| *Corners only* bends only at a strike that's the nearest to a turn. Once the turns are moved to those strikes, each slope between them is rounded to the nearest whole lots. The rounded line goes through the moved turn whose payoff is closest to $0. | fit |
| *Any strike* meets your line at the strike nearest the turn whose payoff is closest to $0, and works outward. At each further strike, it misses by at most half of what one lot gains from the strike before, to the nearest cent. That's $250, with lots of 100 and strikes $5 apart. | fit |

| The positions | Where |
|-|-|
| Every position is a whole number of lots of a quoted option, or of the quoted share. *With shares* always trades shares, and the other four never do. | recipes, assembly |
| Purchases cost the ask and sales bring in the bid, so buying and selling back never gains. | ticket |
| No option or share is ever bought for $0. That's because no quote can have an ask of $0, which is checked as the page runs. | ticket |
| The *Whole lots* payoff is what the positions and the cash pay. | ticket |
| Each way that can be built pays the same as the rounded line, at every price. | recipes, assembly |
| A way is found whenever any whole lots of the quoted options can pay the rounded line, and always if the share is quoted or some strike has both a call and a put. | recipes |
| *Cap the loss* checks each time that its line can be built, so it never gives one that can't. It changes nothing but the line, and it's never refused if the share is quoted or some strike has both a call and a put. That the new line limits the loss is only tested. | work |
| The way in use is the one you picked, if that can be built. Otherwise it's the cheapest of the five today. Picking the way that the page would choose counts as no pick, so a later change can switch it. | recipes |

| Interest | Where |
|-|-|
| Each way is costed at the rate and the days that you entered. | work, recipes |
| The total cost today is the net cost of the options and shares, plus the cash divided by the growth. Profit is what they pay, less their net cost times the growth. Each of the two is rounded once to the nearest cent, with halves away from zero, and at 0% neither changes. | ticket, interest |
| Cash never makes a gain or a loss, at any rate: the same trades have the same profit with any cash, and cash alone has none. | ticket |

| Leaving positions out | Where |
|-|-|
| Just the ticked rows remain, each with all its lots. The cash, the lot size and the interest stay as they were. | trial |
| Every row starts ticked, and then what remains is the whole trade. | trial |
| The total cost today is that of the ticked rows, plus what the cash costs today. | trial |
| Ticking or unticking a row changes no other. What remains depends only on which rows are ticked, so ticking one again brings back exactly what was there. | trial |
| The count of rows left out is right, and the copied text begins with it if there are any. | trial, wording |

The next rules hold for the whole trade, and for what remains when rows are unticked.

| The figures and the risks | Where |
|-|-|
| There's a warning whenever the loss grows without limit, and never otherwise. That's when sold calls or shorted shares are uncovered. The warning gives the true count of each and the true rate of loss. It ends the copied text, and comes first among the risks. | wording, risks |
| The worst loss and the best gain read "Unlimited" if they have no limit. Otherwise each gives the most that you can lose or gain at any price, or "None" if you can't. The copied text gives both, and the risks give the worst loss. | extremes, wording, risks, money |
| Every price with no profit or loss is a break-even, and no other is given as an exact one. Each crossing between two cents is found too. They come in order, and the exact ones once each. | break_evens |
| A break-even that's marked ≈ is a real crossing, rounded to the nearer cent. If there's no break-even, the page rightly says whether you gain at every price or lose at every price. | break_evens, wording |
| Sold puts and bought shares are reported whenever they're uncovered, with their true counts, the cost of each $1 fall and the result at $0. | risks |
| The widest gap between your line and the positions is right to the nearest cent, and there's no wider one from the lowest strike or turn to the highest. Past those, each end drifts from your line at the rate that's given. | shortfalls, risks |
| If no miss and no drift is reported, the positions are within half a cent of your line at every price. If they pay it exactly, none is reported. | risks |
| A lost step is found whenever *Corners only* sends two neighboring turns of different heights, within the strikes, to one strike, and never otherwise. Of several, it's the tallest, and the lowest on a tie. | lost_steps |

These are only tested:

- That the page passes the rules the current line, quotes, interest and pick, and shows their
  answers under the right names, including the warning. Page tests read back the figures, lists and
  lines, and compare them with answers worked out by hand.
- That each tick box stands for its own row, which parts of the page follow the ticks, and what ticks
  them all again.
- Reading quotes, the share's row, the lot size, the rate and the days, and leaving out what has no
  market from a table or from saved work.
- That no row of quotes is taken for a title, which side has the calls, and that a table has one
  expiry. Those are tested on generated tables.
- Which strike is today's price when no share is quoted. It's only proved to be a listed one.
- That adding or removing a corner that leaves the line the same changes no position and no figure.
  The rules above go by the line alone, but they leave ties open, such as two turns that are equally
  close to zero.
- Where a shape's corners start, and that equal wings go to the closest strikes that allow them.
  That their positions pay $0 at both ends too is tested on every choice of the sample's rows.
- Which calls and puts each way chooses, that *Fewest lots* is the cheapest of the mixes that trade
  least, and which of two ways that cost the same is used.
- That *With shares* takes the cheapest split, and says that a line needs no shares only if no split
  trades any. That's tested against building every split.
- Which price a warning names, as in "Above $110", for a rise or a fall. The rate is proved to hold
  from there outward, but a price further out would meet that too.
- That the risks give the lost step that was found, in the right words.
- That a break-even marked ≈ isn't listed twice. Two do read alike if a sharp peak crosses zero on
  each side of one cent.
- That each position gets a row with the right words, on the page and in the copied text.
- The words for a break-even with no upper end, the words about interest, the copied text's other
  lines, the working, the lots traded and sold, and the cost of backing out.
- That every calculation finishes, and that the largest inputs don't overflow, even with only the
  purchases or only the sales ticked.
- That the browser's own Ctrl+V and Shift+Insert paste a table once, and that a typed number changes
  only its own corner, wherever a finger lands next.
- Pasting, dragging, typing a corner's numbers, that a click on the line leaves it the same, the
  keys, moving the line to new strikes, where the cap flattens the line, undo and saving.

These are checked as the page runs, whenever such a value is made or loaded, unless the compiler has
proved that it needn't be: the limits on prices, lots and interest, that corners are in order, that
no bid is above its ask, that no ask is $0, and that no option is quoted twice.

## Where the brief is silent

- The drawn line is the payoff at expiry, before cost. Break-evens, gains and losses are after cost
  and interest.
- Options and shares can't raise or lower a whole line, so cash that's set aside or borrowed does
  that. It's listed, and counts in the cost.
- There's one expiry, and no fees, dividends or margin. The rate is the one that you enter, and isn't
  read from the quotes.
- "Cheapest" compares the five ways. It doesn't hunt for free money in quotes that disagree.
- Today's price is the strike nearest the midpoint of the share's quote, or the lower on a tie. With
  no share quoted, it's the strike whose call and put cost most nearly the same. If no strike has
  both, it's the middle one.
- If new strikes lie wholly to one side of your line's turns, the line moves to them, and is scaled
  as they are. One that never turns goes by today's price. Whatever lands below $0 is cut off. The
  line stays where it is if the old strikes were at least as far from it, or if it would break the
  limits below.
- A lot is 100 shares, or any number up to 1,000. Prices go up to $100,000. A line has up to 24
  corners, each within $10,000,000 of zero.

## The code

site/src/rules has the finance, and site/src/chart the geometry. Neither has any state, which is in
desk.stet. The views are in site/src/views, and their styles in site/styles. A claim stands on the
function that it's about, and the longer lemmas are in site/src/rules/proofs. Stet keeps the results
of its longest searches in proofs/found.

The page uses Stet's look, data_table, dialog, toasts, shortcuts, undo and icons. It leaves out
zoomable, since a drag here moves a corner and the axes fit themselves; tooltips, since the readout
follows a price and not an element; and tabs, since the five ways are there to be seen side by side.
The tick boxes aren't data_table's own, since its selection starts empty and is kept in the table,
while the ticks start full and the whole page follows them.
