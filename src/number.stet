// Exact decimal numbers, as they're written on a sheet, and the ways to round them.

// A line holds no more than a person can read off a calculator and copy by hand.
pub const max_places = 8
pub const max_whole_digits = 15

// A Number counts hundred-millionths, so this is the number 1.
pub const one = 100_000_000
const limit: i128 = 100_000_000_000_000_000_000_000

pub type Number = i128 where -limit < it < limit
pub type Places = Int where 0 <= it <= max_places

// The value of a 1 in the last of these decimal places.
pub table unit(places: Places) -> Int {
  0    => 100_000_000
  1    => 10_000_000
  2    => 1_000_000
  3    => 100_000
  4    => 10_000
  5    => 1_000
  6    => 100
  7    => 10
  else => 1
}

// The claims about rounding use that table too, so it's pinned down here.
pub proof fn units_are_powers_of_ten(places: Places) {
  claim unit(places) * 10.power(places) == one
}

// The fewest decimal places that show the number in full.
pub fn places_of(number: Number) -> Places {
  claim number % unit(result) == 0
  claim every places: Places { (number % unit(places) == 0) == (places >= result) }

  for places in 0..max_places {
    if number % unit(places) == 0 { return places }
  }

  max_places
}

pub proof fn decimals_add_up(a: Int, a_places: Places, b: Int, b_places: Places) {
  require a % unit(a_places) == 0, b % unit(b_places) == 0, a_places + b_places <= max_places
  claim a * b % one == 0 and a * b / one % unit(a_places + b_places) == 0
}

// Returns none if the product has more digits than a Number holds, on either side of the point.
pub fn exact_product(a: Number, b: Number) -> Number? {
  claim if result is some(product) { product * one == a * b }

  units = try a.checked_mul(b)
  if units % one == 0 { Number.of(units / one) } else { none }
}

// Writes the number with commas between its thousands, and with at least this many decimals.
pub fn text(number: Number, min_places: Places = 0) -> Text {
  sign = if number < 0 { "-" } else { "" }
  whole = "{sign}{Int(number.abs() / one).with_commas()}"
  places = max(min_places, places_of(number))
  if places == 0 { return whole }
  "{whole}.{Int(number.abs() % one / unit(places)).zero_pad(places)}"
}

pub table Misread | message: Str {
  malformed       | "expected a number such as 1,234.50 or 16%"
  too_precise     | "a number can have at most 8 decimals"
  too_large       | "a number can have at most 15 digits before the point"
}

// Reads a number such as 1234.5, 1,234.50 or 16%. It has no sign.
pub fn read(written: Str) -> Number {
  (grouped, decimals) = written.trim_suffix("%").cut('.')
  if not is_grouped(grouped) or (decimals is some(digits) and not is_digits(digits)) {
    fail Misread.malformed
  }

  shift = if written.ends_with("%") { max_places - 2 } else { max_places }
  fraction = decimals else ""
  if fraction.size > shift { fail Misread.too_precise }

  var units: Number = 0
  for digit in "{grouped.replace(",", "")}{fraction.pad_end(shift, '0')}".bytes {
    units = Number.of(units * 10 + (digit - '0')) else fail Misread.too_large
  }

  units
}

fn is_digits(digits: Str) -> Bool {
  not digits.is_empty() and digits.bytes.all(b => b.is_digit())
}

// Commas are only for thousands, so that a decimal comma, as in 1,5 or 0,125, is never misread.
fn is_grouped(whole: Str) -> Bool {
  (first, some(rest)) = whole.cut(',') else return is_digits(whole)
  is_digits(first)
    and first.size <= 3
    and not first.starts_with("0")
    and rest.split(',').all(group => group.size == 3 and is_digits(group))
}

// Each way ignores the sign, as a person who looks at a calculator's digits does.
pub type Way = half_up | half_down | down | up
pub data Rounding { way: Way, places: Places }

// The whole number that `dividend / divisor` rounds to.
pub spec fn rounded(dividend: Int, divisor: Int, way: Way) -> Int {
  if divisor == 0 { return 0 }
  size = rounded_size(magnitude(dividend), magnitude(divisor), way)
  if (dividend < 0) == (divisor < 0) { size } else { -size }
}

spec fn magnitude(n: Int) -> Int {
  if n < 0 { -n } else { n }
}

spec fn rounded_size(dividend: Int, divisor: Int, way: Way) -> Int {
  if divisor <= 0 { return 0 }
  match way {
    :half_up => (2 * dividend + divisor) / (2 * divisor)
    :half_down => (2 * dividend + divisor - 1) / (2 * divisor)
    :down => dividend / divisor
    :up => (dividend + divisor - 1) / divisor
  }
}

pub proof fn same_quotients_round_alike(a: Int, b: Int, c: Int, d: Int, way: Way) {
  require (b == 0) == (d == 0), a * d == c * b
  claim rounded(a, b, way) == rounded(c, d, way)

  if b != 0 {
    prove magnitude(a) * magnitude(d) == magnitude(c) * magnitude(b)
    scaling_is_ignored(magnitude(a), magnitude(b), magnitude(d), way)
    scaling_is_ignored(magnitude(c), magnitude(d), magnitude(b), way)
  }
}

pub proof fn whole_part_is_kept(dividend: Int, divisor: Int, whole: Int, way: Way) {
  require dividend >= 0, divisor > 0, whole >= 0
  claim rounded(dividend + whole * divisor, divisor, way) == rounded(dividend, divisor, way) + whole
}

proof fn scaling_is_ignored(dividend: Int, divisor: Int, scale: Int, way: Way) {
  require dividend >= 0, divisor > 0, scale > 0
  claim rounded_size(dividend * scale, divisor * scale, way) == rounded_size(dividend, divisor, way)

  cases way
}

pub fn divide(dividend: i128, divisor: i128, way: Way) -> i128 {
  require divisor != 0, dividend > i128.min_value(), divisor > i128.min_value()
  claim result == rounded(dividend, divisor, way)
  claim magnitude(result) * magnitude(divisor) < magnitude(dividend) + magnitude(divisor)

  size = divide_sizes(dividend.abs(), divisor.abs(), way)
  if (dividend < 0) == (divisor < 0) { size } else { -size }
}

fn divide_sizes(dividend: i128, divisor: i128, way: Way) -> i128 {
  require dividend >= 0, divisor > 0
  claim result == rounded_size(dividend, divisor, way)

  // Rounding never adds or loses a whole unit, or more than half of one if it's to the nearest.
  spec gain = result * divisor - dividend
  claim match way {
    :half_up => -divisor < 2 * gain <= divisor
    :half_down => -divisor <= 2 * gain < divisor
    :down => -divisor < gain <= 0
    :up => 0 <= gain < divisor
  }

  left_over = dividend % divisor
  goes_up = match way {
    :half_up => left_over >= divisor - left_over
    :half_down => left_over > divisor - left_over
    :down => false
    :up => left_over > 0
  }

  if goes_up { dividend / divisor + 1 } else { dividend / divisor }
}
