// Who owns how much of a work. Nothing here rounds: three thirds are the whole, and three shares of
// 33.33% aren't.
import json { Json }

pub type OwnerId = distinct Text
pub data Owner { id: OwnerId, name: Text, contact: Text? }
pub Owner is Json

pub type Count = Int where it >= 0
pub type Positive = Int where it >= 1

pub data Fraction { numerator: Count, denominator: Positive }

pub Fraction is Shown {
  // Shows a percentage if two places hold it exactly, and otherwise the fraction in lowest terms.
  fn text(self) -> Text {
    scaled = i128(@numerator) * 10_000
    if scaled % @denominator == 0 and Int.of(scaled / @denominator) is some(hundredths) {
      return "{Percent.units(hundredths).text().without_trailing_zeros()}%"
    }

    divisor = @numerator.gcd(@denominator)
    "{@numerator / divisor}/{@denominator / divisor}"
  }
}

type Percent = Decimal(2)

pub Fraction is FromText {
  misfit = "must be a share, such as 1/3 or 12.5%"

  fn read(text: Str) -> Fraction? {
    if text.strip_suffix("%") is some(percent) { return read_percent(percent) }
    (numerator, denominator) = text.cut('/')
    Fraction {
      numerator: try read_count(numerator),
      denominator: try Positive.of(try read_count(try denominator)),
    }
  }
}

fn read_count(digits: Str) -> Count? { Count.of(try digits.parse_digits(10)) }

fn read_percent(text: Str) -> Fraction? {
  (before, after) = text.cut('.')
  places = after else ""
  Fraction {
    numerator: try read_count("{before}{places}"),
    denominator: try Positive.of(try Int(10).checked_pow(places.size + 2)),
  }
}

// A share as the registry states it.
pub data Stake { owner: Owner, share: Fraction }
pub Stake is Json

pub data Share { owner: Owner, parts: Count }

// A work's shares over one denominator, `whole`, so that they can be added as whole numbers.
pub type Ownership {
  pub readonly whole: Positive,
  pub readonly shares: List<Share>,
  pub readonly claimed: Count,
}
  claim @claimed == @shares.sum(share => share.parts)

// Returns none if the numbers are too large to add exactly.
pub fn Ownership.of(stakes: [Stake]) -> Ownership? {
  // Every owner keeps exactly the share that the registry states.
  claim if result is some(ownership) { ownership.holds_just(stakes) }

  whole = try common_denominator(stakes)
  var shares = List<Share>(), claimed: Count = 0
  for stake in stakes {
    parts = try stake.share.parts_of(whole)
    claimed = try claimed.checked_add(parts)
    shares.push(Share { owner: stake.owner, parts })
  }

  Ownership { whole, shares, claimed }
}

pub spec fn Ownership.holds_just(self, stakes: [Stake]) -> Bool {
  @shares.size == stakes.size
    and every at, stake in stakes { is_same_share(@shares[at], @whole, stake) }
}

spec fn is_same_share(share: Share, whole: Int, stake: Stake) -> Bool {
  share.owner == stake.owner
    and share.parts * stake.share.denominator == stake.share.numerator * whole
}

fn common_denominator(stakes: [Stake]) -> Positive? {
  var common: Positive = 1
  for stake in stakes {
    denominator = stake.share.denominator
    common = try common.checked_mul(denominator / common.gcd(denominator))
  }

  common
}

fn Fraction.parts_of(self, whole: Positive) -> Count? {
  require whole % @denominator == 0, "the whole is a multiple of every denominator"
  claim if result is some(parts) { parts * @denominator == @numerator * whole }

  try @numerator.checked_mul(whole / @denominator)
}

pub fn Ownership.fraction(self, parts: Count) -> Fraction {
  Fraction { numerator: parts, denominator: @whole }
}
