// Everything that the analyst has entered. The rest of the page is worked out from this.
import json { Json }
import ./drawing { Corner, Drawing }
import ./fit { Method }
import ./quotes { Chain }
import ./sample
import ./ticket { LotSize }

pub data Work {
  drawn: Drawing,
  chain: Chain,
  lot_size: LotSize = 100,
  method: Method = :each_corner,
}

pub Work is Json

// The first line needs rounding and has an uncovered end, so that it shows what the page is for.
pub fn first() -> Work {
  corners: List<Corner> = [
    Corner { price: 90_00, payoff: 0 },
    Corner { price: 100_00, payoff: 1_700_00 },
    Corner { price: 110_00, payoff: 1_700_00 },
  ]
  Work { drawn: Drawing { corners, right_slope: -100 }, chain: sample.chain() }
}

// Returns the strikes and the corners' prices in order. No line bends anywhere else.
pub fn Work.landmarks(self) -> List<Int> {
  (@chain.strikes() + @drawn.corners.map(corner => Int(corner.price))).sorted()
}
