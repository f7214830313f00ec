test "amounts are written with commas and a true minus sign" {
  expect exact(-1_250_00) == "−$1,250.00"
  expect dollars(1_250_00) == "$1,250"
  expect [2_500_00, -12_500_00, 20_000_000_00].map(it => brief(it))
    == ["$2,500", "−$12.50k", "$20M"]
  expect dollars(-5) == "−$0.05"
  expect [signed(3_50), signed(0), signed(-3_00)] == ["+$3.50", "$0", "−$3"]
}

test "halves are rounded away from zero" {
  expect [14, 15, -14, -15].map(amount => divide_rounded(amount, 10)) == [1, 2, -1, -2]
}

test "prices are read as people write them" {
  expect read_price(each("4.5", "4.50", "$4.50", "4,5", "4,50")) == 4_50
  expect read_price(each("1250", "1,250", "$1,250.00")) == 1_250_00
  expect read_price(".05") == 5
}

test "text that isn't a price in whole cents is refused, and never rounded" {
  expect read_price(each("", "$", ".", "-1", "1e3", "1.2.3", "1,2,3", "12,34.5")) is none
  expect read_price(each("0.125", "0,125", "1.250", "100000.01", "99999999999999999999")) is none
}

test "a written price reads back" (price: Price) {
  expect read_price(exact(price)) == price
  expect read_price(dollars(price)) == price
}
