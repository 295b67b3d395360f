// Refuses to add a percentage to money, or to take one from it. On a calculator a - 10% takes a
// tenth off, and here it would take ten cents.
//
// This goes by the file's tree, since a formula's steps don't keep how a number was written. Any
// other mistake is left for the translator to find.
import ./syntax { Expression, Mistake, Statement, is_sum, rounding_way }

// What a name or an expression stands for, as far as this rule cares.
type Sort =
  | money
  | percentage  // a number that's written with %
  | brackets
  | money_to_sum  // money in a group that has ended
  | other

type Checker { names: Map<Text, Sort> = Map() }

pub fn check_percentages(statements: [Statement]) {
  var checker = Checker {}
  checker.check(statements)
}

fn Checker.check(edit self, statements: [Statement]) {
  // An input can be used above its declaration.
  for statement in statements {
    if statement.content is :input(:amount(range)) and range.measure is :money {
      @names[statement.name] = :money
    }
  }

  for statement in statements {
    match statement.content {
      :input(_) => {}
      :definition(value) | :result(value) => @names[statement.name] = @sort(value)
      :chart(written) => if written.has_rates { @names[statement.name] = :brackets }
      :group(body) => {
        @check(body)
        for inner in body {
          @names[inner.name] = if @named(inner.name) is :money { :money_to_sum } else { :other }
        }
      }
    }
  }
}

fn Checker.named(self, name: Str) -> Sort { @names.get(name) else :other }

// Checks every + and - within the expression too.
fn Checker.sort(self, expression: Expression) -> Sort {
  match expression.form {
    :number(_, is_percent) => if is_percent { return :percentage }
    :name(name) => return @named(name)
    :terms(added, subtracted) => return added_up(@parts(added) + @parts(subtracted))
    :product(factors, divisors) => return product(@parts(factors), @parts(divisors))
    :call(name, arguments) => return @call(name, arguments.map(argument => @sort(argument)))
    :choice(question, if_yes, if_no) => {
      _ = @sort(question)
      return money_if([@sort(if_yes), @sort(if_no)].has(:money))
    }
    :compare(left, _, right) => _ = (@sort(left), @sort(right))
    :all_of(questions) | :any_of(questions) => _ = @parts(questions)
    :opposite(question) => _ = @sort(question)
  }

  :other
}

fn money_if(is_money: Bool) -> Sort {
  if is_money { :money } else { :other }
}

// The tree keeps terms or factors in two lists, so it's `at` that gives their order.
data Part { at: Size, sort: Sort }

fn Checker.parts(self, expressions: [Expression]) -> List<Part> {
  expressions.map(expression => Part { at: expression.at, sort: @sort(expression) })
}

fn offsets_of(sort: Sort, parts: [Part]) -> List<Size> {
  parts.filter(part => part.sort == sort).map(part => part.at)
}

fn added_up(terms: [Part]) -> Sort {
  has_money = terms.any(term => term.sort is :money)
  if has_money and offsets_of(:percentage, terms).min() is some(at) {
    message = "a percentage can't be added to money or taken from it, so multiply instead, "
      + "as in a * (1 - 10%)"
    fail Mistake { at, message }
  }

  money_if(has_money)
}

// From left to right, multiplying by money makes money, and dividing by it makes something else.
fn product(factors: [Part], divisors: [Part]) -> Sort {
  last = offsets_of(:money, factors).max() else return :other
  money_if(offsets_of(:money, divisors).all(at => at < last))
}

fn Checker.call(self, name: Str, arguments: [Sort]) -> Sort {
  if name is "min" | "max" { return money_if(arguments.has(:money)) }

  // A plain chart and a group's other names make no money, whichever way the call is read.
  (names_chart, takes_grouped_name) = (@named(name) is :brackets, arguments[0] is :money_to_sum)
  if is_sum(name, names_chart, takes_grouped_name) { return money_if(takes_grouped_name) }
  money_if(arguments[0] is :money and (rounding_way(name) is not none or names_chart))
}
