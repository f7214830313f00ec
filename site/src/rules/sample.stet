// The made-up quotes that the page starts with, for a share that trades at about $100.
import ./quote_table
import ./quotes { Chain }

const sample_table = """
  strike  call_bid  call_ask  put_bid  put_ask
      75     25.05     25.65     0.31     0.36
      80     20.40     20.90     0.61     0.67
      85     16.00     16.40     1.16     1.24
      90     12.05     12.35     2.15     2.25
      95      8.70      8.90     3.73     3.87
     100      5.95      6.15     5.95     6.15
     105      3.93      4.07     8.90     9.10
     110      2.50      2.60    12.40    12.70
     115      1.51      1.59    16.35    16.75
     120      0.87      0.93    20.65    21.15
     125      0.48      0.53    25.20    25.80
  """

pub fn chain() -> Chain {
  Chain.from(quote_table.read(sample_table).quotes) else panic("the sample has quotes")
}
