// The algebra of fractions that the other proofs use.
part of ratio

pub proof fn same_is_transitive(a: Ratio, b: Ratio, c: Ratio) {
  claim if a.is_same(b) and b.is_same(c) { a.is_same(c) }
}

pub proof fn same_sums(a: Int, x: Ratio, b: Int, y: Ratio, bottom: Int) {
  require bottom > 0, Ratio { top: a, bottom }.is_same(x), Ratio { top: b, bottom }.is_same(y)
  claim Ratio { top: a + b, bottom }.is_same(x.plus(y))
}

pub proof fn same_differences(a: Int, x: Ratio, b: Int, y: Ratio) {
  require of(a).is_same(x), of(b).is_same(y)
  claim of(a - b).is_same(x.minus(y))
}

pub proof fn same_order(a: Int, x: Ratio, b: Int, y: Ratio) {
  require of(a).is_same(x), of(b).is_same(y)
  claim x.is_below(y) == (a < b)

  same_differences(a, x, b, y)
}

pub proof fn same_products(a: Ratio, b: Ratio, c: Ratio, d: Ratio) {
  claim if a.is_same(b) and c.is_same(d) { a.times(c).is_same(b.times(d)) }
}

// Multiplying by two factors in turn is the same as multiplying by their product.
pub proof fn same_in_turn(start: Ratio, first: Ratio, middle: Ratio, second: Ratio, end: Ratio) {
  claim if middle.is_same(start.times(first)) and end.is_same(middle.times(second)) {
    end.is_same(start.times(first.times(second)))
  }
}

pub proof fn same_quotients(a: Ratio, b: Ratio, c: Ratio, d: Ratio) {
  claim if a.is_same(b) and c.is_same(d) and c.bottom != 0 { a.over(c).is_same(b.over(d)) }
}

pub proof fn same_roundings(a: Ratio, b: Ratio, rounding: Rounding?) {
  claim if a.is_same(b) { a.rounded(rounding).is_same(b.rounded(rounding)) }
  claim if a.is_same(b) and rounding is not none { a.rounded(rounding) == b.rounded(rounding) }

  if a.is_same(b) and rounding is some(stated) {
    unit = number.unit(stated.places)
    number.same_quotients_round_alike(
      a.top * number.one,
      a.bottom * unit,
      b.top * number.one,
      b.bottom * unit,
      stated.way,
    )
  }
}

pub proof fn same_after_rounding(found: Ratio, a: Ratio, b: Ratio, rounding: Rounding?) {
  claim if found.is_same(a.rounded(rounding)) and a.is_same(b) {
    found.is_same(b.rounded(rounding))
  }

  same_roundings(a, b, rounding)
}

// A value that's already short enough is left as it is.
pub proof fn needs_no_rounding(units: Int, places: Places, rounding: Rounding) {
  claim if units % number.unit(places) == 0 and places <= rounding.places {
    of(units).rounded(rounding) == of(units)
  }

  prove if units % number.unit(places) == 0 and places <= rounding.places {
    units % number.unit(rounding.places) == 0
  }
}

// Each of these four says that a step, which counts hundred-millionths, gives the exact answer.
pub proof fn round_is_exact(units: Int, rounding: Rounding) {
  claim of(units).rounded(rounding) == of(step.rounded_to(units, 1, rounding))

  unit = number.unit(rounding.places)
  number.same_quotients_round_alike(
    units * number.one,
    number.one * unit,
    units,
    unit,
    rounding.way,
  )
}

pub proof fn multiply_is_exact(a: Int, b: Int, rounding: Rounding) {
  claim of(a).times(of(b)).rounded(rounding) == of(step.rounded_to(a * b, number.one, rounding))

  unit = number.unit(rounding.places)
  number.same_quotients_round_alike(
    a * b * number.one,
    number.one * number.one * unit,
    a * b,
    number.one * unit,
    rounding.way,
  )
}

pub proof fn short_product_is_exact(a: Int, b: Int, places: Places, rounding: Rounding?) {
  require a * b % number.one == 0, a * b / number.one % number.unit(places) == 0
  require if rounding is some(stated) { places <= stated.places }
  claim of(a * b / number.one).is_same(of(a).times(of(b)).rounded(rounding))

  same_roundings(of(a * b / number.one), of(a).times(of(b)), rounding)
  if rounding is some(stated) { needs_no_rounding(a * b / number.one, places, stated) }
}

pub proof fn divide_is_exact(a: Int, dividend: Ratio, b: Int, divisor: Ratio, rounding: Rounding) {
  require of(a).is_same(dividend), of(b).is_same(divisor)
  claim dividend.over(divisor).rounded(rounding) == of(step.rounded_to(a * number.one, b, rounding))

  same_quotients(of(a), dividend, of(b), divisor)
  prove of(a).over(of(b)).is_same(Ratio { top: a, bottom: b })
  same_roundings(of(a).over(of(b)), dividend.over(divisor), rounding)
  same_roundings(of(a).over(of(b)), Ratio { top: a, bottom: b }, rounding)
}

// A bracket's tax is the same whether or not its product is rounded `early`.
pub proof fn bracket_is_exact(
  excess: Int,
  rate: Int,
  tax: Int,
  amount: Int,
  places: Places,
  early: Rounding?,
  rounding: Rounding?,
) {
  spec wanted = of_product(excess * rate + amount * number.one)

  require excess >= 0, rate >= 0, amount >= 0, amount % number.unit(places) == 0
  require if early is some(stated) { early == rounding and places <= stated.places }
  require of(tax).is_same(of(excess).times(of(rate)).rounded(early))

  claim of(tax + amount).rounded(rounding).is_same(wanted.rounded(rounding))

  if early is some(stated) {
    unit = number.unit(stated.places)
    prove amount % unit == 0
    number.whole_part_is_kept(
      excess * rate * number.one,
      number.one * number.one * unit,
      amount / unit,
      stated.way,
    )
    prove wanted.rounded(rounding) == of(tax + amount)
    needs_no_rounding(tax + amount, stated.places, stated)
  } else {
    same_roundings(of(tax + amount), wanted, rounding)
  }
}

pub proof fn same_totals(units: [Int], exact: [Ratio]) {
  require are_same(units, exact)
  claim of(units.sum()).is_same(total(exact))

  if units.size > 0 {
    last = units.size - 1
    same_totals(units[..last], exact[..last])
    same_sums(units[..last].sum(), total(exact[..last]), units[last], exact[last], number.one)
  }
}

pub proof fn same_extremes(units: [Int], exact: [Ratio]) {
  require are_same(units, exact), units.size > 0
  claim of(step.least(units)).is_same(least(exact))
  claim of(step.greatest(units)).is_same(greatest(exact))

  if units.size > 1 {
    same_extremes(units[1..], exact[1..])
    same_order(units[0], exact[0], step.least(units[1..]), least(exact[1..]))
  }
}

pub proof fn same_long_products(units: [Int], exact: [Ratio]) {
  require are_same(units, exact)
  claim product(units.map(factor => of(factor))).is_same(product(exact))
  claim product(units.map(factor => of(factor))).bottom != 0

  if units.size > 0 {
    last = units.size - 1
    same_long_products(units[..last], exact[..last])
    same_products(
      product(units[..last].map(factor => of(factor))),
      product(exact[..last]),
      of(units[last]),
      exact[last],
    )
  }
}

pub proof fn product_of_both(a: [Ratio], b: [Ratio]) {
  claim product(a + b) == product(a).times(product(b))

  if b.size > 0 { product_of_both(a, b[..b.size - 1]) }
}

proof fn product_without(factors: [Ratio], at: Int) {
  require 0 <= at < factors.size
  claim product(factors) == product(factors.without(at)).times(factors[at])

  if at < factors.size - 1 { product_without(factors[..factors.size - 1], at) }
}

pub proof fn product_ignores_order(a: [Ratio], b: [Ratio]) {
  require is_permutation(a, b)
  claim product(a) == product(b)

  if a.last() is some(last) and b.find_where(factor => factor == last) is some(at) {
    product_without(b, at)
    product_ignores_order(a[..a.size - 1], b.without(at))
  }
}
