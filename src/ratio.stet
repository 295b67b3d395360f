// Exact fractions of any size, for claims alone. None of this is in the built program.
part proofs/ratio

import ./number { Places, Rounding }
import ./step

// It isn't kept in lowest terms. A bottom of zero comes from dividing by zero.
pub spec data Ratio { top: Int, bottom: Int }

// The number that has this many hundred-millionths, which is how a Number counts.
pub spec fn of(units: Int) -> Ratio { Ratio { top: units, bottom: number.one } }

// The same for a product of two Numbers, which has twice the decimals.
pub spec fn of_product(units: Int) -> Ratio {
  Ratio { top: units, bottom: number.one * number.one }
}

pub spec fn Ratio.is_same(self, other: Ratio) -> Bool {
  opaque

  (@bottom == 0) == (other.bottom == 0) and @top * other.bottom == other.top * @bottom
}

pub spec fn are_same(units: [Int], exact: [Ratio]) -> Bool {
  units.size == exact.size and every at in 0..units.size { of(units[at]).is_same(exact[at]) }
}

pub spec fn Ratio.plus(self, other: Ratio) -> Ratio {
  opaque

  Ratio { top: @top * other.bottom + other.top * @bottom, bottom: @bottom * other.bottom }
}

pub spec fn Ratio.minus(self, other: Ratio) -> Ratio { @plus(Ratio { ..other, top: -other.top }) }

pub spec fn Ratio.is_below(self, other: Ratio) -> Bool {
  opaque

  difference = @minus(other)
  difference.top * difference.bottom < 0
}

pub spec fn Ratio.smaller(self, other: Ratio) -> Ratio {
  if @is_below(other) { self } else { other }
}

pub spec fn Ratio.larger(self, other: Ratio) -> Ratio {
  if @is_below(other) { other } else { self }
}

pub spec fn Ratio.times(self, other: Ratio) -> Ratio {
  opaque

  Ratio { top: @top * other.top, bottom: @bottom * other.bottom }
}

pub spec fn Ratio.over(self, other: Ratio) -> Ratio {
  @times(Ratio { top: other.bottom, bottom: other.top })
}

pub spec fn Ratio.rounded(self, rounding: Rounding?) -> Ratio {
  opaque

  stated = rounding else return self
  of(step.rounded_to(@top * number.one, @bottom, stated))
}

pub spec fn total(terms: [Ratio]) -> Ratio {
  last = terms.last() else return of(0)
  total(terms[..terms.size - 1]).plus(last)
}

pub spec fn least(amounts: [Ratio]) -> Ratio {
  first = amounts.first() else return of(0)
  if amounts.size == 1 { first } else { first.smaller(least(amounts[1..])) }
}

pub spec fn greatest(amounts: [Ratio]) -> Ratio {
  first = amounts.first() else return of(0)
  if amounts.size == 1 { first } else { first.larger(greatest(amounts[1..])) }
}

pub spec fn product(factors: [Ratio]) -> Ratio {
  last = factors.last() else return Ratio { top: 1, bottom: 1 }
  product(factors[..factors.size - 1]).times(last)
}
