fn fraction(text: Str) -> Fraction { Fraction.read(text) else panic("the test gives a share") }

fn ownership(shares: [Str]) -> Ownership? {
  owner = Owner { id: OwnerId("a"), name: "A", contact: none }
  Ownership.of(shares.map(share => Stake { owner, share: fraction(share) }))
}

fn total(shares: [Str]) -> Text? {
  owned = try ownership(shares)
  "{owned.fraction(owned.claimed)}"
}

test "shares add up with no rounding" {
  expect total(["1/3", "1/3", "1/3"]) == "100%"
  expect total(["33.33%", "33.33%", "33.33%"]) == "99.99%"
  expect total(["33.34%", "1/3", "1/3"]) == "15001/15000"
  expect total(["12.5%", "3/8", "6/12"]) == "100%"
  expect total(["150%", "0%"]) == "150%"
  expect total([]) == "0%"
}

test "what isn't a share is refused" {
  expect Fraction.read(
    each("", "%", ".%", "50", "0.5", "-5%", "1.-5%", "1/0", "-1/2", "1/2/3", "1/2%", "1e2%", " 5%")
  ) is none
}

test "numbers that are too large are refused, and never wrapped" {
  expect Fraction.read("0.00000000000000001%") is none
  expect Fraction.read("9223372036854775808/1") is none
  expect ownership(["1/4294967311", "1/4294967357"]) is none
  expect ownership(["9223372036854775807/1", "1/1"]) is none
  expect ownership(["9223372036854775807/1", "1/2"]) is none
}

test "a share reads back with the value that it had" (share: Fraction) {
  again = fraction("{share}")
  expect i128(again.numerator) * share.denominator == i128(share.numerator) * again.denominator
}
