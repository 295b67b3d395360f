// Exact fractions for the tests, which share no arithmetic with the program.
import big { Integer }

pub type Fraction { top: Integer, bottom: Integer }  // The bottom is above zero.

pub fn whole(n: Int) -> Fraction {
  Fraction { top: Integer.from_int(n), bottom: Integer.from_int(1) }
}

// Reads a number such as -1,234.50.
pub fn parse(text: Str) -> Fraction? {
  (before, after) = text.cut('.')
  decimals = after else ""
  top = try Integer.parse_decimal(before.replace(",", "") + decimals)
  Fraction { top, bottom: Integer.from_int(10).pow(decimals.size) }
}

pub fn of(text: Str) -> Fraction { parse(text) else panic("{text} isn't a number") }

pub fn Fraction.plus(self, other: Fraction) -> Fraction {
  Fraction {
    top: @top.mul(other.bottom).add(other.top.mul(@bottom)),
    bottom: @bottom.mul(other.bottom),
  }
}

pub fn Fraction.minus(self, other: Fraction) -> Fraction { @plus(other.times(whole(-1))) }

pub fn Fraction.times(self, other: Fraction) -> Fraction {
  Fraction { top: @top.mul(other.top), bottom: @bottom.mul(other.bottom) }
}

pub fn Fraction.over(self, other: Fraction) -> Fraction? {
  if other.top.is_zero() { return none }
  @times(Fraction { top: other.bottom.mul_int(other.top.sign()), bottom: other.top.abs() })
}

// -1, 0 or 1.
pub fn Fraction.compare(self, other: Fraction) -> Int { @minus(other).top.sign() }

pub fn Fraction.smaller(self, other: Fraction) -> Fraction {
  if @compare(other) < 0 { self } else { other }
}

pub fn Fraction.larger(self, other: Fraction) -> Fraction {
  if @compare(other) > 0 { self } else { other }
}

pub fn Fraction.rounded(self, places: Size, way: Round) -> Fraction {
  bottom = Integer.from_int(10).pow(places)
  top = @top.mul(bottom).div_rounded(@bottom, way) else panic("the bottom isn't zero")
  Fraction { top, bottom }
}
