// The working, strike by strike: what was drawn, what it was rounded to, and what's traded for it.
import fields
import ./drawing { Turn }
import ./fit { Fit }
import ./money
import ./ticket { Ticket }
import ./wording
import ./work { Work }

pub data Step { strike: Text, drawn: Text, slope: Text, contracts: Text }
pub Step is fields.Fields

// There's a step for each strike that's traded, or that's the nearest to a turn.
pub fn steps(work: Work, fit: Fit, held: Ticket) -> List<Step> {
  homes = work.drawn.turns().map(turn => (work.chain.nearest_strike(turn.price), turn))
  var found = List<Step>(), slope = fit.left_lots
  for bend in fit.bends {
    var turns = List<Text>()
    for (home, turn) in homes {
      if home == bend.strike { turns.push(described(turn, work.lot_size)) }
    }

    trades =
      held.positions.filter(it => it.quote.strike == bend.strike).map(it => wording.trade(it))
    if turns.is_empty() and trades.is_empty() { continue }
    found.push(Step {
      strike: money.dollars(bend.strike),
      drawn: if turns.is_empty() { "No turn" } else { turns.join(", ") },
      slope: "{wording.lots(slope)} → {wording.lots(slope + bend.lots)}",
      contracts: if trades.is_empty() { "None" } else { trades.join(", ") },
    })

    slope += bend.lots
  }

  found
}

// Says what any shares are there for. They have no strike, and so no step.
pub fn shares_explained(fit: Fit, held: Ticket) -> Text? {
  shares = try held.shares
  from_options = fit.left_lots - shares.lots
  "{wording.share_trade(shares, held.lot_size)}: shares don’t turn the line, but tilt all of it. "
    + "In whole lots it starts with a slope of {wording.lots(fit.left_lots)}. "
    + "Options give {wording.lots(from_options)} of that, and the shares make up the other {wording.lots(shares.lots)}."
}

// The change of slope, as in "+1.70 lots at $90".
fn described(turn: Turn, lot_size: Int) -> Text {
  (before, after) = (turn.before, turn.after)
  lots = (F64(after.rise) / F64(after.run) - F64(before.rise) / F64(before.run)) / F64(lot_size)
  sign = if lots < 0.0 { "−" } else { "+" }
  "{sign}{lots.abs().to_fixed(2)} lots at {money.dollars(turn.price)}"
}
