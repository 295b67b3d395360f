// Chooses the order in which a product is multiplied. No line holds more than 8 decimals, and only
// the last one rounds, so a product that doesn't fit in one order may fit in another. It takes the
// first of these that does:
//
// 1. `regrouped`, which is the least work for the taxpayer
// 2. `in_turn`, from left to right, ignoring parentheses
// 3. `by_parentheses`, which multiplies each part in parentheses by itself
//
// Each of those returns none if it doesn't fit, and leaves the nodes that it has made so far in the
// graph. They get no line unless other work needs the same step. Lines follow the order of their
// nodes, though, so removing them, or not trying an order, could change a sheet.
part of graph

// One of a product's factors, as it's written.
pub type Factor = amount(Operand) | enclosed(at: Size, factors: List<Factor>)

pub spec fn Case.factor(self, factor: Factor) -> Ratio {
  match factor {
    :amount(operand) => @exact(operand)
    :enclosed(_, inner) => @written(inner)
  }
}

pub spec fn Case.written(self, factors: [Factor]) -> Ratio {
  ratio.product(factors.map(factor => @factor(factor)))
}

pub fn Graph.multiply_written(
  edit self,
  at: Size,
  factors: [Factor],
  rounding: Rounding?,
) -> Operand {
  claim every case: Case {
    if succeeds and @leads_to(case) {
      case.exact(result).is_same(case.written(factors).rounded(rounding))
    }
  }

  var amounts = List<Operand>()
  add_amounts(factors, edit amounts)
  @regrouped(at, amounts, rounding)
    else @in_turn(at, amounts, rounding)
    else @by_parentheses(at, factors, rounding)
    else fail too_many_decimals(at)
}

// This is for amounts that staff didn't write as a product, such as divisors, and so it only has
// the first two orders.
pub fn Graph.multiply(edit self, at: Size, amounts: [Operand], rounding: Rounding?) -> Operand {
  claim every case: Case {
    if succeeds and @leads_to(case) {
      case.exact(result).is_same(case.product(amounts).rounded(rounding))
    }
  }

  @regrouped(at, amounts, rounding)
    else @in_turn(at, amounts, rounding)
    else fail too_many_decimals(at)
}

fn too_many_decimals(at: Size) -> Mistake {
  Mistake { at, message: "this can have more than 8 decimals, so round it or a part of it" }
}

// Lists the factors' amounts from left to right, looking through parentheses.
fn add_amounts(factors: [Factor], edit amounts: List<Operand>) {
  claim every case: Case {
    case.product(amounts) == case.product(old amounts).times(case.written(factors))
  }

  for done, factor in factors {
    invariant every case: Case {
      case.product(amounts) == case.product(old amounts).times(case.written(factors[..done]))
    }

    spec before = amounts
    match factor {
      :amount(operand) => amounts.push(operand)
      :enclosed(_, inner) => add_amounts(inner, edit amounts)
    }

    prove every case: Case {
      case.product(amounts) == case.product(old amounts).times(case.written(factors[..done + 1]))
    } by {
      prove case.product(amounts) == case.product(before).times(case.factor(factor))
      case.written_one_more(factors, done)
    }
  }
}

fn Graph.regrouped(edit self, at: Size, amounts: [Operand], rounding: Rounding?) -> Operand? {
  claim every case: Case {
    if succeeds and result is some(whole) and @leads_to(case) {
      case.exact(whole).is_same(case.product(amounts).rounded(rounding))
    }
  }

  // Two amounts make the same line in either order.
  if amounts.size <= 2 { return @in_turn(at, amounts, rounding) }

  // Fixed numbers are multiplied here, and not by the taxpayer.
  fixed = amounts.filter(amount => amount is :fixed(_))
  var ordered = amounts.filter(amount => amount is :earlier(_))
  spec others = ordered
  proof order_keeps_product(others + fixed, amounts)
  if fixed.is_empty() or ordered.is_empty() {
    ordered.append(fixed)
  } else {
    constant = try (@regrouped(at, fixed, none) else @in_turn(at, fixed, none))
    ordered.push(constant)
    proof grouping_keeps_product(others, fixed, constant)
  }

  // Leaving the amount with the most decimals for last gives the fewest to copy on the way.
  spec unsorted = ordered
  ordered.sort_by(amount => @places(amount))
  proof order_keeps_product(ordered, unsorted)

  whole = try @in_turn(at, ordered, rounding)
  prove every case: Case {
    if @leads_to(case) {
      case.exact(whole).is_same(case.product(amounts).rounded(rounding))
    }
  } by {
    ratio.same_after_rounding(
      case.exact(whole),
      case.product(ordered),
      case.product(amounts),
      rounding,
    )
  }

  whole
}

fn Graph.in_turn(edit self, at: Size, amounts: [Operand], rounding: Rounding?) -> Operand? {
  claim every case: Case {
    if succeeds and result is some(whole) and @leads_to(case) {
      case.exact(whole).is_same(case.product(amounts).rounded(rounding))
    }
  }

  if amounts.size == 1 { return @round(at, amounts[0], rounding) }
  last = amounts.size - 1
  var product = amounts[0]
  for done in 1..last {
    invariant every case: Case {
      if @leads_to(case) {
        (old self).leads_to(case) and case.exact(product).is_same(case.product(amounts[..done]))
      }
    }

    spec before = product
    product = try @times(at, product, amounts[done], none)
    proof one_more_factor(amounts, done, before, product, none)
  }

  whole = try @times(at, product, amounts[last], rounding)
  proof one_more_factor(amounts, last, product, whole, rounding)
  whole
}

// (a * b) * (c * d) may fit on the lines when a * b * c doesn't.
fn Graph.by_parentheses(edit self, at: Size, factors: [Factor], rounding: Rounding?) -> Operand? {
  claim every case: Case {
    if succeeds and result is some(whole) and @leads_to(case) {
      case.exact(whole).is_same(case.written(factors).rounded(rounding))
    }
  }

  var amounts = List<Operand>()
  for done, factor in factors {
    invariant every case: Case {
      if @leads_to(case) {
        (old self).leads_to(case) and case.product(amounts).is_same(case.written(factors[..done]))
      }
    }

    next = match factor {
      :amount(operand) => operand
      :enclosed(inner_at, inner) => try @by_parentheses(inner_at, inner, none)
    }

    proof factor_is_multiplied(amounts, next, factors, done)
    amounts = with_amount(amounts, next)
  }

  whole = try @in_turn(at, amounts, rounding)
  prove every case: Case {
    if @leads_to(case) {
      case.exact(whole).is_same(case.written(factors).rounded(rounding))
    }
  } by {
    ratio.same_after_rounding(
      case.exact(whole),
      case.product(amounts),
      case.written(factors),
      rounding,
    )
  }

  whole
}

// Fixed numbers at the start need no line, so all that has to fit is their product's own digits.
fn with_amount(take amounts: List<Operand>, next: Operand) -> List<Operand> {
  claim every case: Case {
    case.product(result).is_same(case.product(old amounts + [next]))
  }

  if amounts is [:fixed(a)] and next is :fixed(b) and number.exact_product(a, b) is some(both) {
    return [:fixed(both)]
  }

  amounts.push(next)
  amounts
}

// One line of a product, or none if it doesn't fit. The line only says to round if the product can
// have more decimals than the rounding keeps.
fn Graph.times(edit self, at: Size, a: Operand, b: Operand, rounding: Rounding?) -> Operand? {
  claim every case: Case {
    if succeeds and result is some(product) and @leads_to(case) {
      case.exact(product).is_same(case.exact(a).times(case.exact(b)).rounded(rounding))
    }
  }

  if @product_places(a, b) is some(places) and places <= (rounding?.places else number.max_places) {
    product = @combine(at, :multiply(none), [a, b])
    prove every case: Case {
      if @leads_to(case) {
        case.exact(product).is_same(case.exact(a).times(case.exact(b)).rounded(rounding))
      }
    } by {
      ratio.short_product_is_exact(case.value(a), case.value(b), places, rounding)
    }

    return product
  }

  stated = try rounding
  prove every case: Case {
    case.exact(a).times(case.exact(b)).rounded(stated)
      == ratio.of(case.outcome(:multiply(stated), [a, b]))
  } by {
    ratio.multiply_is_exact(case.value(a), case.value(b), stated)
  }

  @combine(at, :multiply(stated), [a, b])
}

// The most decimals that a * b can have, or none if that's more than a line holds.
fn Graph.product_places(self, a: Operand, b: Operand) -> Places? {
  claim every case: Case {
    spec product = case.value(a) * case.value(b)
    if result is some(places) and @leads_to(case) {
      product % number.one == 0 and product / number.one % number.unit(places) == 0
    }
  }

  (a_places, b_places) = (@places(a), @places(b))
  places = try Places.of(a_places + b_places)
  prove every case: Case {
    spec product = case.value(a) * case.value(b)
    if @leads_to(case) {
      product % number.one == 0 and product / number.one % number.unit(places) == 0
    }
  } by {
    number.decimals_add_up(case.value(a), a_places, case.value(b), b_places)
  }

  places
}
