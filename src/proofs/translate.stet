// The lemmas behind the claims in translate.stet and translate/.
part of translate

// Each row states its tier, with a missing amount filled in from the row before it.
spec fn states_tiers(rows: [Row], tiers: [Tier]) -> Bool {
  rows.size <= tiers.size and every at, row in rows {
    row.start == tiers[at].start
      and row.rate == (tiers[at].rate else 0)
      and match tiers[at].amount {
        some(amount) => row.amount == amount
        none => row.amount * number.one == if at == 0 { 0 } else { tax_in(rows[at - 1], row.start) }
      }
  }
}

// A row's tax on an amount, with twice a Number's decimals.
spec fn tax_in(row: Row, amount: Int) -> Int {
  max(amount - row.start, 0) * row.rate + row.amount * number.one
}

spec fn is_made_from(chart: Chart, tiers: [Tier]) -> Bool {
  opaque

  chart.rows.size == tiers.size
    and states_tiers(chart.rows, tiers)
    and (chart.has_rates or every row in chart.rows { row.rate == 0 })
}

// The row for an amount, among the first `count`.
spec fn row_among(chart: Chart, count: Int, amount: Int) -> Int {
  require 1 <= count <= chart.rows.size
  claim 0 <= result < count
  claim result == 0 or chart.rows[result].start <= amount
  claim result == count - 1 or amount < chart.rows[result + 1].start

  if count > 1 and amount < chart.rows[count - 1].start {
    row_among(chart, count - 1, amount)
  } else {
    count - 1
  }
}

proof fn first_rows_mean_tiers(chart: Chart, tiers: [Tier], count: Int, units: Int, amount: Ratio) {
  require states_tiers(chart.rows, tiers),
    1 <= count <= chart.rows.size,
    ratio.of(units).is_same(amount)
  decreases count
  claim ratio.of_product(tax_in(chart.rows[row_among(chart, count, units)], units))
    .is_same(meaning.look_up(tiers[..count], amount))

  row = chart.rows[count - 1]
  below = tiers[..count - 1]
  start = ratio.of(row.start)
  excess = max(units - row.start, 0)
  tax_above = amount.minus(start).larger(ratio.of(0)).times(ratio.of(row.rate))

  ratio.same_order(units, amount, row.start, start)
  if tiers[count - 1].amount is some(fixed) {
    if count > 1 {
      first_rows_mean_tiers(chart, tiers, count - 1, units, amount)
    }

    ratio.same_sums(
      fixed * number.one,
      ratio.of(fixed),
      excess * row.rate,
      tax_above,
      number.one * number.one,
    )
  } else {
    capped = min(units, row.start)
    if count > 1 {
      first_rows_mean_tiers(chart, tiers, count - 1, capped, amount.smaller(start))
    }

    tax_below = if count > 1 {
      tax_in(chart.rows[row_among(chart, count - 1, capped)], capped)
    } else {
      0
    }

    ratio.same_sums(
      tax_below,
      meaning.look_up(below, amount.smaller(start)),
      excess * row.rate,
      tax_above,
      number.one * number.one,
    )
  }
}

// A chart gives what its tiers mean, for every amount.
proof fn chart_means_tiers(chart: Chart, tiers: [Tier], units: Int, amount: Ratio) {
  require is_made_from(chart, tiers), ratio.of(units).is_same(amount)
  claim chart.exact(units).is_same(meaning.look_up(tiers, amount))

  first_rows_mean_tiers(chart, tiers, chart.rows.size, units, amount)
  row = row_among(chart, chart.rows.size, units)
  prove every column: Column {
    chart.cell_for(units, column, 0) == chart.rows[row].cell(column)
  } by {
    chart.cell_is_in_its_row(units, column, row, 0)
  }
}

spec fn stands_for(named: Named, name: Text, case: Case, scope: Scope) -> Bool {
  match named {
    :value(operand) =>
      case.exact(operand).is_same(scope.value_of(name)) and scope.sum_of(name) is none
    :chart(chart) => is_made_from(chart, scope.tiers_of(name))
    :grouped(some(node)) =>
      scope.sum_of(name) is some(sum) and case.exact(:earlier(node)).is_same(sum)
    :grouped(none) => true
  }
}

spec fn agree(names: Map<Text, Binding>, case: Case, scope: Scope) -> Bool {
  opaque

  every name, binding in names { stands_for(binding.named, name, case, scope) }
}

spec fn means(operand: Operand, expression: Expression, case: Case, scope: Scope) -> Bool {
  case.exact(operand).is_same(meaning.value(expression, scope))
}

spec fn mean(operands: [Operand], expressions: [Expression], case: Case, scope: Scope) -> Bool {
  operands.size == expressions.size
    and every at in 0..operands.size { means(operands[at], expressions[at], case, scope) }
}

proof fn comparison_is_right(
  a: Operand,
  left: Expression,
  comparison: Comparison,
  b: Operand,
  right: Expression,
) {
  claim every case: Case, scope: Scope {
    if means(a, left, case, scope) and means(b, right, case, scope) {
      ratio.of(case.outcome(:compare(comparison), [a, b])) == meaning.answer(
        meaning.compare(meaning.value(left, scope), comparison, meaning.value(right, scope))
      )
    }
  } by {
    ratio.same_order(
      case.value(a),
      meaning.value(left, scope),
      case.value(b),
      meaning.value(right, scope),
    )
  }
}

proof fn difference_is_right(
  gains: Operand,
  added: [Expression],
  losses: Operand,
  subtracted: [Expression],
) {
  claim every case: Case, scope: Scope {
    spec (a, b) = (meaning.total(added, scope), meaning.total(subtracted, scope))
    if case.exact(gains).is_same(a) and case.exact(losses).is_same(b) {
      ratio.of(case.value(gains) - case.value(losses)).is_same(a.minus(b))
    }
  }
}

proof fn lists_are_right(operands: [Operand], expressions: [Expression]) {
  claim every case: Case, scope: Scope {
    spec (units, exact) = (case.values(operands), meaning.values(expressions, scope))
    if mean(operands, expressions, case, scope) and operands.size > 0 {
      ratio.of(units.sum()).is_same(ratio.total(exact))
        and ratio.of(step.least(units)).is_same(ratio.least(exact))
        and ratio.of(step.greatest(units)).is_same(ratio.greatest(exact))
    }
  } by {
    ratio.same_totals(case.values(operands), meaning.values(expressions, scope))
    ratio.same_extremes(case.values(operands), meaning.values(expressions, scope))
  }
}

proof fn rounding_is_right(operand: Operand, expression: Expression, rounding: Rounding) {
  claim every case: Case, scope: Scope {
    if means(operand, expression, case, scope) {
      case.exact(operand)
        .rounded(rounding)
        .is_same(meaning.value(expression, scope).rounded(rounding))
    }
  } by {
    ratio.same_roundings(case.exact(operand), meaning.value(expression, scope), rounding)
  }
}

proof fn look_up_is_right(
  chart: Chart,
  name: Text,
  base: Operand,
  argument: Expression,
  rounding: Rounding?,
) {
  claim every case: Case, scope: Scope, found: Operand {
    if is_made_from(chart, scope.tiers_of(name))
        and means(base, argument, case, scope)
        and case.exact(found).is_same(chart.exact(case.value(base)).rounded(rounding)) {
      case.exact(found).is_same(
        meaning.look_up(scope.tiers_of(name), meaning.value(argument, scope)).rounded(rounding)
      )
    }
  } by {
    chart_means_tiers(chart, scope.tiers_of(name), case.value(base), meaning.value(argument, scope))
    ratio.same_after_rounding(
      case.exact(found),
      chart.exact(case.value(base)),
      meaning.look_up(scope.tiers_of(name), meaning.value(argument, scope)),
      rounding,
    )
  }
}

spec fn stated_quotient(above: [Expression], below: [Expression], scope: Scope) -> Ratio {
  meaning.product(above, scope).over(meaning.product(below, scope))
}

spec fn quotient(dividend: Ratio, divisors: [Operand], case: Case) -> Ratio {
  dividend.over(case.product(divisors))
}

spec fn inverse(divisors: [Operand], case: Case) -> Ratio {
  quotient(Ratio { top: 1, bottom: 1 }, divisors, case)
}

// The divisors were `first` at the start of the product, `before` ahead of this factor, and are
// `after` now.
proof fn factor_is_gathered(
  first: [Operand],
  factors: [Factor],
  before: [Operand],
  factor: Factor,
  after: [Operand],
  above: [Expression],
  done: Int,
) {
  require 0 <= done < above.size
  claim every case: Case, scope: Scope {
    if quotient(case.written(factors), before, case)
          .is_same(inverse(first, case).times(meaning.product(above[..done], scope)))
        and quotient(case.factor(factor), after, case)
          .is_same(inverse(before, case).times(meaning.value(above[done], scope))) {
      quotient(case.written(factors + [factor]), after, case)
        .is_same(inverse(first, case).times(meaning.product(above[..done + 1], scope)))
    }
  } by {
    (so_far, value) = (case.written(factors), meaning.value(above[done], scope))
    own = quotient(case.factor(factor), after, case)
    prove meaning.product(above[..done + 1], scope)
      == meaning.product(above[..done], scope).times(value)
    prove case.written(factors + [factor]) == so_far.times(case.factor(factor))
    prove quotient(case.written(factors + [factor]), after, case) == so_far.times(own)
    prove so_far.times(inverse(before, case).times(value))
      == quotient(so_far, before, case).times(value)
    ratio.same_products(so_far, so_far, own, inverse(before, case).times(value))
    ratio.same_in_turn(
      inverse(first, case),
      meaning.product(above[..done], scope),
      quotient(so_far, before, case),
      value,
      so_far.times(own),
    )
  }
}

proof fn divisors_are_gathered(
  first_divisors: [Operand],
  factors: [Factor],
  divisors: [Operand],
  above: [Expression],
  operands: [Operand],
  below: [Expression],
) {
  claim every case: Case, scope: Scope {
    spec start = inverse(first_divisors, case)
    if quotient(case.written(factors), divisors, case)
          .is_same(start.times(meaning.product(above, scope)))
        and mean(operands, below, case, scope) {
      quotient(case.written(factors), divisors + operands, case)
        .is_same(start.times(stated_quotient(above, below, scope)))
    }
  } by {
    first = inverse(first_divisors, case)
    middle = quotient(case.written(factors), divisors, case)
    (top, bottom) = (meaning.product(above, scope), meaning.product(below, scope))
    ratio.same_long_products(case.values(operands), meaning.values(below, scope))
    prove case.values(operands).map(factor => ratio.of(factor))
      == operands.map(factor => case.exact(factor))
    case.product_of_both(divisors, operands)
    prove quotient(case.written(factors), divisors + operands, case)
      == middle.over(case.product(operands))
    ratio.same_quotients(middle, first.times(top), case.product(operands), bottom)
    prove first.times(top).over(bottom) == first.times(top.over(bottom))
  }
}

proof fn quotient_is_right(
  factors: [Factor],
  divisors: [Operand],
  above: [Expression],
  below: [Expression],
  rounding: Rounding?,
) {
  claim every case: Case, scope: Scope, found: Operand {
    spec whole = if divisors.is_empty() {
      case.written(factors)
    } else {
      case.written(factors).over(case.product(divisors))
    }

    if quotient(case.written(factors), divisors, case)
          .is_same(inverse([], case).times(stated_quotient(above, below, scope)))
        and case.exact(found).is_same(whole.rounded(rounding)) {
      case.exact(found).is_same(stated_quotient(above, below, scope).rounded(rounding))
    }
  } by {
    ratio.same_after_rounding(
      case.exact(found),
      quotient(case.written(factors), divisors, case),
      stated_quotient(above, below, scope),
      rounding,
    )
  }
}

// If the scope's latest name is this one, returns the scope before it.
spec fn adds_name(scope: Scope, name: Text) -> Scope? {
  if scope is :value(latest, _, before) | :chart(latest, _, before) | :sum(latest, _, before)
      and latest == name {
    before
  } else {
    none
  }
}

spec fn are_results(nodes: [Size], exact: [Ratio], case: Case) -> Bool {
  nodes.size == exact.size
    and every at, node in nodes { case.exact(:earlier(node)).is_same(exact[at]) }
}

// These are what a group's names stand for in one item.
spec fn are_values(values: [Operand], body: [Statement], case: Case, scope: Scope) -> Bool {
  opaque

  values.size == body.size
    and every at, operand in values { case.exact(operand).is_same(scope.value_of(body[at].name)) }
}

// The taxpayer has an item for each scope, and those are the first of `items`.
spec fn are_items(
  questions: [Size?],
  items: [List<Operand>],
  body: [Statement],
  case: Case,
  scopes: [Scope],
) -> Bool {
  opaque

  scopes.size <= items.size
    and case.has_items(questions, scopes.size)
    and every at, scope in scopes { are_values(items[at], body, case, scope) }
}

proof fn sum_is_right(amounts: [Operand], name: Text, case: Case, scopes: [Scope]) {
  require scopes.size <= amounts.size
  require every at, scope in scopes { case.exact(amounts[at]).is_same(scope.value_of(name)) }
  claim ratio.of(case.total(amounts, scopes.size)).is_same(meaning.sum_over(scopes, name))

  ratio.same_totals(case.values(amounts)[..scopes.size], scopes.map(item => item.value_of(name)))
}
