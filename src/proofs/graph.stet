// The lemmas behind the claims in graph.stet and graph/.
part of graph

proof fn follows_its_step(inputs: [Input], nodes: [Node], at: Size) {
  require at < nodes.size
  claim every case: Case {
    if case.starts_with(inputs, nodes) {
      case.value(:earlier(at)) == case.outcome(nodes[at].step.operation, nodes[at].step.operands)
    }
  } by {
    value_is_outcome(case.formula, at, case.figures)
  }
}

proof fn order_keeps_product(a: [Operand], b: [Operand]) {
  require is_permutation(a, b)
  claim every case: Case { case.product(a) == case.product(b) } by {
    ratio.product_ignores_order(
      a.map(factor => case.exact(factor)),
      b.map(factor => case.exact(factor)),
    )
  }
}

pub proof fn Case.product_of_both(self, a: [Operand], b: [Operand]) {
  claim @product(a + b) == @product(a).times(@product(b))

  ratio.product_of_both(a.map(factor => @exact(factor)), b.map(factor => @exact(factor)))
}

pub proof fn Case.product_of_pair(self, a: Operand, b: Operand) {
  claim @product([a, b]) == @exact(a).times(@exact(b))
}

proof fn grouping_keeps_product(others: [Operand], group: [Operand], joined: Operand) {
  claim every case: Case {
    if case.exact(joined).is_same(case.product(group)) {
      case.product(others + [joined]).is_same(case.product(others + group))
    }
  } by {
    case.product_of_both(others, group)
    ratio.same_products(
      case.product(others),
      case.product(others),
      case.exact(joined),
      case.product(group),
    )
  }
}

proof fn one_more_factor(
  factors: [Operand],
  done: Int,
  before: Operand,
  after: Operand,
  rounding: Rounding?,
) {
  require 0 <= done < factors.size
  claim every case: Case {
    if case.exact(before).is_same(case.product(factors[..done]))
        and case.exact(after)
          .is_same(case.exact(before).times(case.exact(factors[done])).rounded(rounding)) {
      case.exact(after).is_same(case.product(factors[..done + 1]).rounded(rounding))
    }
  } by {
    factor = case.exact(factors[done])
    found = case.exact(before).times(factor)
    wanted = case.product(factors[..done + 1])
    prove wanted == case.product(factors[..done]).times(factor)
    ratio.same_roundings(found, wanted, rounding)
  }
}

proof fn Case.written_one_more(self, factors: [Factor], done: Int) {
  require 0 <= done < factors.size
  claim @written(factors[..done + 1]) == @written(factors[..done]).times(@factor(factors[done]))
}

// `next` stands for one more of the factors.
proof fn factor_is_multiplied(amounts: [Operand], next: Operand, factors: [Factor], done: Int) {
  require 0 <= done < factors.size
  claim every case: Case, after: List<Operand> {
    if case.product(amounts).is_same(case.written(factors[..done]))
        and case.exact(next).is_same(case.factor(factors[done]))
        and case.product(after).is_same(case.product(amounts + [next])) {
      case.product(after).is_same(case.written(factors[..done + 1]))
    }
  } by {
    (before, own) = (case.written(factors[..done]), case.factor(factors[done]))
    case.written_one_more(factors, done)
    prove case.product(amounts + [next]) == case.product(amounts).times(case.exact(next))
    ratio.same_products(case.product(amounts), before, case.exact(next), own)
  }
}

spec fn Case.has_totals(self, totals: [Operand], amounts: [Operand]) -> Bool {
  every count, total in totals { @value(total) == @total(amounts, count) }
}
