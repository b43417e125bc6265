fn owed(rate: Str, time: Minutes) -> Text {
  parsed = Rate.parse(rate) else return "bad rate"
  amount = parsed.charge_for(time) else return "too large"
  "{amount}"
}

test "part of a day or an hour is charged in proportion" {
  expect owed("2400 EUR per day", 0) == "0.00"
  expect owed("2400 EUR per day", 1440 + 90) == "2550.00"
  expect owed("100.5 USD per hour", 20) == "33.50"
}

test "the amount is rounded once, with half a cent going up" {
  expect owed("1000.00 EUR per day", 1) == "0.69"
  expect owed("1000.00 EUR per day", 1440) == "1000.00"
  expect owed("0.01 EUR per hour", 29) == "0.00"
  expect owed("0.01 EUR per hour", 30) == "0.01"
}

test "an amount that's too large is refused, and doesn't wrap" {
  expect owed("92233720368547758.07 EUR per hour", 60) == "92233720368547758.07"
  expect owed("92233720368547758.07 EUR per hour", 61) == "too large"
}

test "an unclear rate is refused" {
  amount = each("", "-1", "+1", "2,400", "2.400", "1.005", "1e3", "1.e3", "92233720368547758.08")
  expect owed("{amount} EUR per day", 1) == "bad rate"
  expect owed(each("5 per day", "5 EUR", "5 eur per day", "5 EUR per week"), 1) == "bad rate"
}

test "a rate with an odd currency, or any other words, is refused" {
  expect owed("5 {each("EU", "EURO", "EUr", "E1R")} per day", 1) == "bad rate"
  expect owed(each("5 EUR half day", "5 EUR per day plus tax"), 1) == "bad rate"
}

fn itemized(rate: Str, times: [Minutes]) -> Text {
  parsed = Rate.parse(rate) else panic("that's a rate")
  total = parsed.charge_for(times.sum()) else panic("the amount isn't too large")
  parsed.itemize(times, total).map(amount => "{amount}").join(" ")
}

test "each time is charged to the nearest cent, if those add up to what's owed" {
  expect itemized("2400 EUR per day", []) == ""
  expect itemized("2400 EUR per day", [90, 0, 1440]) == "150.00 0.00 2400.00"
  expect itemized("0 EUR per hour", [90, 1]) == "0.00 0.00"
  expect itemized("0.01 EUR per hour", [24, 24, 36, 36]) == "0.00 0.00 0.01 0.01"
  expect itemized("0.01 EUR per hour", [29, 30]) == "0.00 0.01"
}

test "otherwise those nearest to half a cent are rounded the other way" {
  expect itemized("0.01 EUR per hour", [10, 85, 20]) == "0.00 0.02 0.00"
  expect itemized("0.01 EUR per hour", [50, 95, 40]) == "0.01 0.01 0.01"
}

test "of equal fractions, the earlier ones are rounded up" {
  expect itemized("1000 EUR per day", [1, 1, 1]) == "0.70 0.69 0.69"
  expect itemized("0.01 EUR per hour", [30, 30, 30, 30]) == "0.01 0.01 0.00 0.00"
}

test "a charge that's a whole number of cents is never moved" {
  expect itemized("0.01 EUR per hour", [0, 60, 20, 20, 120]) == "0.00 0.01 0.01 0.00 0.02"
}

test "the largest amount can be itemized" {
  expect itemized("92233720368547758.07 EUR per hour", [60]) == "92233720368547758.07"
  expect itemized("92233720368547758.07 EUR per hour", [30, 30])
    == "46116860184273879.04 46116860184273879.03"
}
