// Writes saves as the first builds did. It's done by hand, so that the tests notice a change of
// form.
import json
import ./quotes { Kind }

pub fn old_quote(kind: Kind, strike: Int, bid: Int, ask: Int) -> Text {
  json.fill(`{"kind":?,"strike":?,"bid":?,"ask":?}`, kind.name, strike, bid, ask)
}

pub fn old_chain(quotes: [Text]) -> Text { "\{\"quotes\":[{quotes.join(",")}]}" }

// The line is flat up to its one corner, and then rises by $100 for each $1. There's no share and
// no interest, and the pick isn't written unless there is one.
pub fn old_work(
  price: Int,
  payoff: Int,
  quotes: [Text],
  lot_size: Int = 100,
  method: Str = "each_corner",
  picked: Str? = none,
) -> Text {
  drawn = json.fill(
    `{"corners":[{"price":?,"payoff":?}],"left_slope":0,"right_slope":100}`,
    price,
    payoff,
  )
  choices = "\"lot_size\":{lot_size},\"method\":\"{method}\""
  pick = picked.map(way => ",\"picked\":\"{way}\"") else ""
  "\{\"drawn\":{drawn},\"chain\":{old_chain(quotes)},{choices}{pick}}"
}
