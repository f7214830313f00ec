test "at 5% for 73 days, money grows by 1.01" {
  terms = Interest { rate: 5_00, days: 73 }
  expect (terms.grow(9_755_00), terms.discount(11_000_00)) == (9_852_55, 10_891_09)
}

test "a half cent goes away from zero" {
  sign = each(1, -1)
  expect [49, 50].map(it => Interest { rate: 5_00, days: 73 }.grow(sign * it))
    == [sign * 49, sign * 51]
  expect Interest { rate: 100_00, days: 365 }.discount(sign * 5) == sign * 3
}

test "a huge amount is still right to the cent" {
  (most, huge) = (Interest { rate: 100_00, days: 3_650 }, 500_000_000_000_000_001)
  expect (most.grow(huge), most.discount(11 * huge + 5)) == (11 * huge, huge)
}

test "a rate is read as people write it, and only within its limits" {
  expect ["0", " 4.25 % ", "4,5", ".01", "100"].map(it => read_rate(it))
    == [0, 4_25, 4_50, 1, 100_00]
  expect read_rate(each("-1", "−1", "100.01", "5.125", "5,125", "$5", "%", "", "1e1")) is none
}

test "days are whole, and from 1 to 3,650" {
  expect ["1", " 73 ", "3,650"].map(it => read_days(it)) == [1, 73, 3_650]
  expect read_days(each("0", "-1", "3651", "1.5", "1,5", "", "x")) is none
}

test "a written rate reads back" (terms: Interest) {
  expect read_rate(terms.percent()) == terms.rate
}
