fn read_back(text: Str) -> Text? { parse(text)?.exact_text() }

test "decimals, ratios and percentages are read exactly" {
  expect read_back(each("0.025", "1/40", "2.5%", "02/80", "0.02500")) == "1/40"
  expect read_back(each("1", "1.0", "100%", "7/7")) == "1"
  expect read_back(each("0", "0.0", "0%", "0/3")) == "0"
  expect read_back("0.1000000000000000000000001")
    == "1000000000000000000000001/10000000000000000000000000"
}

test "anything else isn't a number" {
  expect parse(each("", "%", "1/0", "1/", "/2", "1.", ".5", "1.2.3", "0.5/2", "1/2%", "5%%", "-1"))
    is none
}

test "a fraction reads back as it's written" (numerator: u32, denominator: u32) {
  fraction = Fraction.of(numerator, u64(denominator) + 1)
  expect parse(fraction.exact_text()) is some(read) and read.compare(fraction) == 0
}

test "a percentage has four digits, and says when it's rounded" {
  expect Fraction.of(0, 5).percent_text() == "0%"
  expect Fraction.of(5, 5).percent_text() == "100%"
  expect Fraction.of(1, 2).percent_text() == "50%"
  expect Fraction.of(1, 32).percent_text() == "3.125%"
  expect Fraction.of(1, 64).percent_text() == "about 1.563%"
  expect Fraction.of(1, 3).percent_text() == "about 33.33%"
  expect Fraction.of(2, 3).percent_text() == "about 66.67%"
  expect Fraction.of(99_999, 1_000_000).percent_text() == "about 10%"
  expect Fraction.of(9999, 10_000).percent_text() == "99.99%"
}

test "a near thing never reads as 0% or 100%" {
  expect Fraction.of(999_999, 1_000_000).percent_text() == "over 99.99%"
  expect Fraction.of(1, 1_000_000_000).percent_text() == "0.0000001%"
  expect Fraction.of(1, 3_000_000_000_000_000).percent_text() == "about 3.333e-14%"
  expect Fraction { numerator: Nat.from_u64(1), denominator: power_of_ten(3000) }.percent_text()
    == "1e-2998%"
}

test "a percentage is close to its fraction" (above: u32, rest: u32) {
  text = Fraction.of(u64(above) + 1, u64(above) + u64(rest) + 2).percent_text()
  expected = 100.0 * (F64(above) + 1.0) / (F64(above) + F64(rest) + 2.0)
  digits = text.trim_prefix("about ").trim_prefix("over ").trim_suffix("%")
  expect digits.to_float() is some(shown)
    and 0.0 < shown < 100.0
    and (shown - expected).abs() <= expected * 0.000501
}

// Reads a percentage back, and moves the point for an exponent.
fn read_percent(text: Str) -> Fraction {
  (digits, exponent) = text.trim_suffix("%").cut_text("e-")
  shown = parse("{digits}%") else panic("{text} is a number")
  shift = (exponent else "0").to_int() else panic("{text} has a whole exponent")
  Fraction { ..shown, denominator: shown.denominator.mul(power_of_ten(shift)) }
}

test "a percentage is written as it was worked out, however long its numbers" (
  above: u16,
  rest: u16,
  zeros: u8,
  is_likely: Bool,
) {
  small = Nat.from_u64(u64(above) + 1)
  large = Nat.from_u64(u64(rest) + 1).mul(power_of_ten(zeros))
  chance = Fraction {
    numerator: if is_likely { large } else { small },
    denominator: small.add(large),
  }

  text = chance.percent_text()
  if chance.percentage() is :exactly(digits, places) | :about(digits, places) {
    expected = Fraction {
      numerator: Nat.from_u64(u64(digits)),
      denominator: power_of_ten(places + 2),
    }

    expect read_percent(text.trim_prefix("about ")).compare(expected) == 0
    expect text.starts_with("about ") == (expected.compare(chance) != 0)
  } else {
    expect text == "over 99.99%"
  }
}
