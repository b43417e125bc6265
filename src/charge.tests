fn owed(rate: Str, time: Minutes) -> Text {
  parsed = Rate.parse(rate) else return "bad rate"
  amount = parsed.charge_for(time) else return "too large"
  "{amount}"
}

test "part of a day or an hour is charged in proportion" {
  expect owed("2400 EUR per day", 0) == "0.00"
  expect owed("2400 EUR per day", 1440 + 90) == "2550.00"
  expect owed("100.5 USD per hour", 20) == "33.50"
}

test "the amount is rounded once, with half a cent going up" {
  expect owed("1000.00 EUR per day", 1) == "0.69"
  expect owed("1000.00 EUR per day", 1440) == "1000.00"
  expect owed("0.01 EUR per hour", 29) == "0.00"
  expect owed("0.01 EUR per hour", 30) == "0.01"
}

test "an amount that's too large is refused, and doesn't wrap" {
  expect owed("92233720368547758.07 EUR per hour", 60) == "92233720368547758.07"
  expect owed("92233720368547758.07 EUR per hour", 61) == "too large"
}

test "an unclear rate is refused" {
  amount = each("", "-1", "+1", "2,400", "2.400", "1.005", "1e3", "1.e3", "92233720368547758.08")
  expect owed("{amount} EUR per day", 1) == "bad rate"
  expect owed(each("5 per day", "5 EUR", "5 eur per day", "5 EUR per week"), 1) == "bad rate"
}

test "a rate with an odd currency, or any other words, is refused" {
  expect owed("5 {each("EU", "EURO", "EUr", "E1R")} per day", 1) == "bad rate"
  expect owed(each("5 EUR half day", "5 EUR per day plus tax"), 1) == "bad rate"
}
