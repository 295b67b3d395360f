// Finds a product's factors and divisors. graph/products.stet chooses the order to multiply them
// in.
part of translate

fn Translator.product(
  edit self,
  at: Size,
  above: [Expression],
  below: [Expression],
  rounding: Rounding?,
) -> Operand {
  claim every case: Case, scope: Scope {
    if succeeds and @is_in(case, scope) {
      case.exact(result).is_same(stated_quotient(above, below, scope).rounded(rounding))
    }
  }

  var divisors = List<Operand>()
  factors = @factors(above, below, edit divisors)
  proof quotient_is_right(factors, divisors, above, below, rounding)
  if divisors.is_empty() { return @graph.multiply_written(at, factors, rounding) }

  stated = rounding else fail Mistake {
    at,
    message: "a division has to be rounded at once, as in round(a / b, cents)",
  }

  @graph.divide(at, @graph.multiply_written(at, factors, none), divisors, stated)
}

// The factors keep their parentheses. The divisors are taken out of theirs and added to one list,
// so that (a / b) * c is the same as a * c / b.
fn Translator.factors(
  edit self,
  above: [Expression],
  below: [Expression],
  edit divisors: List<Operand>,
) -> List<Factor> {
  claim every case: Case, scope: Scope {
    if succeeds and @is_in(case, scope) {
      quotient(case.written(result), divisors, case)
        .is_same(inverse(old divisors, case).times(stated_quotient(above, below, scope)))
    }
  }

  var factors = List<Factor>()
  for done, part in above {
    // The two lists stand for the parts that are done, over the divisors that there were on entry.
    invariant every case: Case, scope: Scope {
      if @is_in(case, scope) {
        quotient(case.written(factors), divisors, case)
          .is_same(inverse(old divisors, case).times(meaning.product(above[..done], scope)))
      }
    }

    spec before = divisors
    factor = @factor(part, edit divisors)
    proof factor_is_gathered(old divisors, factors, before, factor, divisors, above, done)
    factors.push(factor)
  }

  operands = @amounts(below)
  proof divisors_are_gathered(old divisors, factors, divisors, above, operands, below)
  divisors.append(operands)
  factors
}

fn Translator.factor(edit self, part: Expression, edit divisors: List<Operand>) -> Factor {
  claim every case: Case, scope: Scope {
    if succeeds and @is_in(case, scope) {
      quotient(case.factor(result), divisors, case)
        .is_same(inverse(old divisors, case).times(meaning.value(part, scope)))
    }
  }

  :product(above, below) = part.form else return :amount(@amount(part))
  :enclosed(part.at, @factors(above, below, edit divisors))
}
