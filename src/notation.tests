const more_is_better = Useful { worst: 0, best: 10 }
const less_is_better = Useful { worst: 10, best: 0 }

expect number(Amount(4200)) == "4,200" and number(Amount.units(-1_500_000)) == "-1.5"
expect quantity(Value.plain(130), "m²") == "130 m²" and quantity(Value.plain(130), "") == "130"
expect read_amount(" 4,200.5 ") == 4200.5 and read_amount("-.5") == -0.5
expect difference(4000, 5160) == "+1,160" and difference(151, 150.25) == "-0.75"
expect difference(9_000_000_000_000.5, -9_000_000_000_000) == "-18,000,000,000,000.5"
expect read_weight("12.25") == 12.25 and read_weight("0") == 0

test "a number that could be misread is refused, and never rounded" {
  typed = each("", "4,5", "0,500", "42,00", "1.000,5", "12 km", "0.0000001", "99999999999999")
  expect read_amount(typed) fails :bad_amount
}

test "an estimate is two numbers, with to or a dash between them" {
  expect read_value(each("35 to 50", "35–50", " 35 – 50 ", "35to50"))
    == Value { least: 35, most: 50 }
  expect read_value("3,900–4,000.5") == Value { least: 3900, most: 4000.5 }
  expect value_text(read_value("-5 to -2")) == "-5–-2"
    and value_text(read_value("45 to 45")) == "45"
}

test "an estimate that's backward or isn't clear is refused" {
  expect read_value(each("50 to 35", "-2–-5")) fails :backward_estimate
  expect read_value(
    each("35 to", "to 50", "–5", "1 to 2 to 3", "1–2 to 3", "4,5 to 6")
  ) fails :bad_estimate
  expect read_value("35-50") fails :bad_amount
}

test "any value reads back" (value: Value) { expect read_value(value_text(value)) == value }

test "a weight isn't negative, or finer than a hundredth" {
  expect read_weight(each("-1", "0.001", "", "heavy")) fails :bad_weight
}

test "a limit is a ceiling, a floor or both" {
  expect read_limit("<= 4,800", more_is_better) == Limit { at_most: 4800 }
  expect read_limit(" >=-5", less_is_better) == Limit { at_least: -5 }
  expect read_limit("50 to 120", less_is_better) == Limit { at_least: 50, at_most: 120 }
  expect read_limit(" ", less_is_better) == Limit {}
}

test "a limit that's a number by itself is on the bad side" {
  expect read_limit("7", less_is_better) == Limit { at_most: 7 }
  expect read_limit("7", more_is_better) == Limit { at_least: 7 }
}

test "a limit that isn't clear is refused" {
  expect read_limit(each("< 5", "<=", "to 5", "1 to", "cheap"), less_is_better) fails :bad_limit
  expect read_limit("9 to 1", less_is_better) fails :backward_limit
}

test "a number, a weight or a limit reads back as it's written" (
  amount: Amount,
  other: Amount,
  weight: Weight,
  useful: Useful,
) {
  expect read_amount(number(amount)) == amount and read_weight(number(weight)) == weight

  between = Limit { at_least: min(amount, other), at_most: max(amount, other) }
  for limit in [Limit {}, Limit { at_least: amount }, Limit { at_most: amount }, between] {
    expect read_limit(limit_text(limit), useful) == limit
  }
}
