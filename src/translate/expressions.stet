// Turns an expression into steps, and checks that amounts and questions aren't mixed.
part of translate

fn Translator.value(edit self, expression: Expression) -> Operand {
  claim if succeeds and expression.form is :name(name) {
    @names.get(name)?.named is some(:value(_))
  }

  claim every case: Case, scope: Scope {
    if succeeds and @is_in(case, scope) { means(result, expression, case, scope) }
  }

  at = expression.at
  match expression.form {
    :number(value, _) => :fixed(value)
    :name(name) => match @named(at, name) {
      :value(operand) => operand
      :chart(_) => fail Mistake { at, message: "a chart needs an amount, as in {name}(income)" }
      :grouped(_) => fail outside_its_group(at, name)
    }
    :terms(added, subtracted) => @add_and_subtract(at, added, subtracted)
    :product(above, below) => @product(at, above, below, none)
    :call(name, arguments) if @is_sum(name, arguments) => @sum_of_items(at, arguments)
    :call(name, arguments) if is_built_in(name) => @call(at, name, arguments)
    :call(name, arguments) => @look_up(at, name, arguments, none)
    :compare(left, comparison, right) => {
      (a, b) = (@amount(left), @amount(right))
      proof comparison_is_right(a, left, comparison, b, right)
      @graph.add_step(at, :compare(comparison), [a, b])
    }
    :all_of(parts) => @join(at, :all_yes, parts)
    :any_of(parts) => @join(at, :any_yes, parts)
    :opposite(question) => @graph.add_step(at, :opposite, [@question(question)])
    :choice(question, if_yes, if_no) =>
      @graph.choose(at, @question(question), @amount(if_yes), @amount(if_no))
  }
}

fn Translator.amount(edit self, expression: Expression) -> Operand {
  claim if succeeds and expression.form is :name(name) {
    @names.get(name)?.named is some(:value(_))
  }

  claim every case: Case, scope: Scope {
    if succeeds and @is_in(case, scope) { means(result, expression, case, scope) }
  }

  operand = @value(expression)
  if @graph.kind(operand) is :question {
    fail Mistake { at: expression.at, message: "expected an amount, but this is a yes or a no" }
  }

  operand
}

fn Translator.question(edit self, expression: Expression) -> Operand {
  claim every case: Case, scope: Scope {
    if succeeds and @is_in(case, scope) {
      case.exact(result) == meaning.answer(meaning.is_yes(meaning.value(expression, scope)))
    }
  }

  claim every case: Case, scope: Scope {
    if succeeds and @is_in(case, scope) { means(result, expression, case, scope) }
  }

  operand = @value(expression)
  if @graph.kind(operand) is not :question {
    fail Mistake { at: expression.at, message: "expected a yes or a no, but this is an amount" }
  }

  operand
}

fn Translator.amounts(edit self, expressions: [Expression]) -> List<Operand> {
  claim if succeeds { result.size == expressions.size }
  claim every case: Case, scope: Scope {
    if succeeds and @is_in(case, scope) { mean(result, expressions, case, scope) }
  }

  expressions.map(expression => @amount(expression))
}

// Joins some questions with `and`, or with `or`.
fn Translator.join(edit self, at: Size, operation: Operation, parts: [Expression]) -> Operand {
  proved require operation is :all_yes | :any_yes
  claim every case: Case, scope: Scope {
    spec answers = meaning.values(parts, scope)
    if succeeds and @is_in(case, scope) {
      case.exact(result) == meaning.answer(
        if operation is :all_yes {
          answers.all(part => meaning.is_yes(part))
        } else {
          answers.any(part => meaning.is_yes(part))
        }
      )
    }
  }

  var operands = List<Operand>()
  for done, part in parts {
    invariant operands.size == done

    invariant every case: Case, scope: Scope {
      if @is_in(case, scope) {
        every index in 0..done {
          case.exact(operands[index])
            == meaning.answer(meaning.is_yes(meaning.value(parts[index], scope)))
        }
      }
    }

    operands.push(@question(part))
  }

  @graph.join(at, operation, operands)
}

// Adding up each side first leaves one subtraction, so that no line is negative only for a while.
fn Translator.add_and_subtract(
  edit self,
  at: Size,
  added: [Expression],
  subtracted: [Expression],
) -> Operand {
  claim every case: Case, scope: Scope {
    if succeeds and @is_in(case, scope) {
      case.exact(result)
        .is_same(meaning.total(added, scope).minus(meaning.total(subtracted, scope)))
    }
  }

  gains = @total(at, added)
  if subtracted.is_empty() {
    proof difference_is_right(gains, added, :fixed(0), subtracted)
    return gains
  }

  losses = @total(at, subtracted)
  proof difference_is_right(gains, added, losses, subtracted)
  @graph.add_step(at, :subtract, [gains, losses])
}

fn Translator.total(edit self, at: Size, terms: [Expression]) -> Operand {
  claim every case: Case, scope: Scope {
    if succeeds and @is_in(case, scope) { case.exact(result).is_same(meaning.total(terms, scope)) }
  }

  operands = @amounts(terms)
  proof lists_are_right(operands, terms)
  @graph.combine(at, :add, operands)
}

fn Translator.call(edit self, at: Size, name: Str, arguments: [Expression]) -> Operand {
  proved require is_built_in(name)
  claim every case: Case, scope: Scope {
    if succeeds and @is_in(case, scope) {
      case.exact(result)
        .is_same(meaning.call(name, arguments, meaning.values(arguments, scope), scope))
    }
  }

  if rounding_way(name) is some(way) {
    [value, written] = arguments else fail Mistake {
      at,
      message: "`{name}` takes an amount, and then cents, pesos or a count of decimals",
    }

    return @round(value, Rounding { way, places: stated_places(written) })
  }

  if arguments.size < 2 {
    fail Mistake { at, message: "`{name}` takes two amounts or more" }
  }

  operands = @amounts(arguments)
  proof lists_are_right(operands, arguments)
  if name == "min" { @graph.combine(at, :smallest, operands) } else { @graph.largest(at, operands) }
}

fn stated_places(written: Expression) -> Places {
  places: Places? = match written.form {
    :name("cents") => 2
    :name("pesos") => 0
    :number(count, _) => syntax.as_places(count)
    else => none
  }

  places
    else fail Mistake { at: written.at, message: "expected cents, pesos or from 0 to 8 decimals" }
}

fn Translator.round(edit self, expression: Expression, rounding: Rounding) -> Operand {
  claim every case: Case, scope: Scope {
    if succeeds and @is_in(case, scope) {
      case.exact(result).is_same(meaning.value(expression, scope).rounded(rounding))
    }
  }

  at = expression.at
  match expression.form {
    :product(above, below) => @product(at, above, below, rounding)
    :choice(question, if_yes, if_no) =>
      @graph.choose(at, @question(question), @round(if_yes, rounding), @round(if_no, rounding))
    :call(name, arguments) if not is_built_in(name) and not @is_sum(name, arguments) =>
      @look_up(at, name, arguments, rounding)
    else => {
      operand = @amount(expression)
      proof rounding_is_right(operand, expression, rounding)
      @graph.round(at, operand, rounding)
    }
  }
}
