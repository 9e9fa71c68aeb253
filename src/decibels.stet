// A gain as the musician types it, and the factor that it stands for.
import ./level { Factor }

type SixPlaces = Decimal(6)
pub type Figure = SixPlaces where -60 <= it <= 0
pub data Decibels { figure: Figure }

pub Decibels is Shown {
  fn text(self) -> Text {
    if @figure == 0 { "0" } else { "{@figure}" }
  }
}

pub Decibels is FromText {
  misfit = "has to be a decimal from -60 to 0 with at most six places, such as -1.5dB"

  fn read(text: Str) -> Decibels? {
    number = text.trim_suffix("dB")

    // A Decimal would also take an exponent, or zeros past its last place.
    if number.bytes.any(byte => byte.is_letter()) { return none }
    if number.cut('.').1 is some(places) and places.size > 6 { return none }
    Decibels { figure: try Figure.of(try SixPlaces.read(number)) }
  }
}

// An F64 is too coarse to tell which way some factors round, so they're worked out to 30 places.
const one: i128 = 1_000_000_000_000_000_000_000_000_000_000
const ln_10: i128 = 2_302_585_092_994_045_684_017_991_454_684

fn mul_div(a: i128, b: i128, divisor: i128) -> i128 {
  a.mul_div(b, divisor, :half_even) else panic("nothing here is much over a thousand")
}

// 10^(figure/20), to the nearest multiple of 2^-30.
pub fn Decibels.factor(self) -> Factor {
  claim if @figure == 0 { result == level.unity }

  // That's one over e^x, whose series is summed until its terms vanish.
  x = mul_div(ln_10, -@figure.units, 20_000_000)
  var sum: i128 = 0, term = one, n = 0
  while term > 0 {
    invariant if x == 0 { sum + term == one and (term == 0 or term == one) }

    sum += term
    n += 1
    term = mul_div(term, x, n * one)
  }

  Factor(mul_div(level.unity, one, sum))
}

const lowest = Decibels { figure: -60 }

// The highest gain that can be typed whose factor is no more than `limit`.
pub fn highest_within(limit: Factor) -> Decibels {
  require lowest.factor() <= limit
  claim result.factor() <= limit
  claim if limit == level.unity { result.factor() == limit }

  var within = lowest.figure.units, beyond = 1
  while within + 1 < beyond {
    invariant within < beyond, beyond == 1 or limit < level.unity

    middle = (within + beyond) / 2
    if of_millionths(middle).factor() <= limit { within = middle } else { beyond = middle }
  }

  of_millionths(within)
}

fn of_millionths(count: Int) -> Decibels { Decibels { figure: SixPlaces.units(count) } }
