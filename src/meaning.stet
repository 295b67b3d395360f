// What a formula's file means, in exact fractions and in the README's words. It knows nothing of
// steps or lines, and it's only for claims. Keep it apart from the translator, which it judges.
import ./formula { Input, Item, ItemNumber }
import ./number { Number, Places, Rounding, Way }
import ./ratio { Ratio }
import ./step { Comparison }
import ./syntax { Expression, Source, Statement, Tier }

// The names that are defined so far, with the latest first.
pub spec type Scope =
  | empty
  | value(Text, Ratio, Scope)
  | chart(Text, List<Tier>, Scope)
  | sum(Text, Ratio, Scope)  // a name in a group that has ended

pub spec fn Scope.value_of(self, name: Text) -> Ratio {
  match self {
    :empty => ratio.of(0)
    :value(defined, value, _) if defined == name => value
    :value(_, _, rest) | :chart(_, _, rest) | :sum(_, _, rest) => rest.value_of(name)
  }
}

pub spec fn Scope.tiers_of(self, name: Text) -> [Tier] {
  match self {
    :empty => []
    :chart(defined, tiers, _) if defined == name => tiers
    :value(_, _, rest) | :chart(_, _, rest) | :sum(_, _, rest) => rest.tiers_of(name)
  }
}

pub spec fn Scope.sum_of(self, name: Text) -> Ratio? {
  match self {
    :empty => none
    :sum(defined, sum, _) if defined == name => sum
    :value(defined, _, _) if defined == name => none
    :value(_, _, rest) | :chart(_, _, rest) | :sum(_, _, rest) => rest.sum_of(name)
  }
}

// A yes is 1 and a no is 0. A rounded quotient whose divisor is zero counts as 0, though a sheet
// stops at one.
pub spec fn value(expression: Expression, scope: Scope) -> Ratio {
  match expression.form {
    :number(units, _) => ratio.of(units)
    :name(name) => scope.value_of(name)
    :terms(added, subtracted) => total(added, scope).minus(total(subtracted, scope))
    :product(factors, divisors) => product(factors, scope).over(product(divisors, scope))
    :call(name, arguments) => call(name, arguments, values(arguments, scope), scope)
    :compare(left, comparison, right) =>
      answer(compare(value(left, scope), comparison, value(right, scope)))
    :all_of(parts) => answer(values(parts, scope).all(part => is_yes(part)))
    :any_of(parts) => answer(values(parts, scope).any(part => is_yes(part)))
    :opposite(question) => answer(not is_yes(value(question, scope)))
    :choice(question, if_yes, if_no) => if is_yes(value(question, scope)) {
      value(if_yes, scope)
    } else {
      value(if_no, scope)
    }
  }
}

pub spec fn values(expressions: [Expression], scope: Scope) -> [Ratio] {
  expressions.map(expression => value(expression, scope))
}

pub spec fn total(terms: [Expression], scope: Scope) -> Ratio { ratio.total(values(terms, scope)) }

pub spec fn product(factors: [Expression], scope: Scope) -> Ratio {
  ratio.product(values(factors, scope))
}

pub spec fn call(name: Text, written: [Expression], arguments: [Ratio], scope: Scope) -> Ratio {
  first = arguments.first() else return ratio.of(0)
  match name {
    "min" => ratio.least(arguments)
    "max" => ratio.greatest(arguments)
    "round" => round(first, :half_up, written)
    "round_half_down" => round(first, :half_down, written)
    "round_down" => round(first, :down, written)
    "round_up" => round(first, :up, written)
    "sum" if written.first()?.form is some(:name(summed)) and scope.sum_of(summed) is some(sum) =>
      sum
    else => look_up(scope.tiers_of(name), first)
  }
}

spec fn round(amount: Ratio, way: Way, written: [Expression]) -> Ratio {
  count = match written.get(1)?.form {
    some(:name("cents")) => 2
    some(:name("pesos")) => 0
    some(:number(units, _)) => units / number.one
    else => -1
  }

  if 0 <= count <= number.max_places {
    amount.rounded(Rounding { way, places: Places(count) })
  } else {
    amount
  }
}

pub spec fn compare(a: Ratio, comparison: Comparison, b: Ratio) -> Bool {
  match comparison {
    :less => a.is_below(b)
    :at_most => not b.is_below(a)
    :equal => not a.is_below(b) and not b.is_below(a)
    :unequal => a.is_below(b) or b.is_below(a)
    :at_least => not a.is_below(b)
    :more => b.is_below(a)
  }
}

pub spec fn answer(is_true: Bool) -> Ratio {
  ratio.of(if is_true { step.yes } else { step.no })
}

pub spec fn is_yes(value: Ratio) -> Bool { value.top != 0 }

// What a chart or a set of brackets gives for an amount.
pub spec fn look_up(tiers: [Tier], amount: Ratio) -> Ratio {
  last = tiers.last() else return ratio.of(0)
  below = tiers[..tiers.size - 1]
  start = ratio.of(last.start)
  tax_above = amount.minus(start).larger(ratio.of(0)).times(ratio.of(last.rate else 0))

  // With marginal rates, the part up to this bracket's start is taxed by the brackets below.
  fixed = last.amount else return look_up(below, amount.smaller(start)).plus(tax_above)
  if amount.is_below(start) and not below.is_empty() { return look_up(below, amount) }
  ratio.of(fixed).plus(tax_above)
}

// The inputs that these statements declare, leaving out those of any group among them.
pub spec fn declared(statements: [Statement], item: Item?) -> [Input] {
  claim result.size == statements.count(statement => statement.content is :input(_))

  last = statements.last() else return []
  before = declared(statements[..statements.size - 1], item)
  :input(entry) = last.content else return before
  before + [Input { name: last.name, entry, item }]
}

// The inputs take the taxpayer's figures in order, from the `first`. They can be used above where
// they're declared.
pub spec fn input_scope(
  statements: [Statement],
  first: Int,
  figures: [Number],
  outside: Scope,
) -> Scope {
  last = statements.last() else return outside
  above = statements[..statements.size - 1]
  scope = input_scope(above, first, figures, outside)
  if last.content is not :input(_) { return scope }
  :value(last.name, ratio.of(figures.get(first + declared(above, none).size) else 0), scope)
}

// A group. Its items' inputs follow those `before` it, and its count is among those.
pub spec data Each { before: List<Input>, count: Size, body: List<Statement> }

pub spec fn group_of(before: [Input], count: Text, body: [Statement]) -> Each {
  position = before.find_where(input => input.name == count) else 0
  Each { before, count: Size.of(position) else 0, body }
}

pub spec fn Each.most_items(self) -> Int {
  some(:amount(range)) = @before.get(@count)?.entry else return 0
  (range.high else 0) / number.one
}

// All the inputs up to the end of this many items.
pub spec fn Each.inputs(self, items: Int) -> [Input] {
  if not 0 < items <= formula.max_items { return @before }
  @inputs(items - 1) + declared(@body, Item { count: @count, number: ItemNumber(items) })
}

// What the names stand for in each of the items that the taxpayer has.
pub spec fn Each.items(self, figures: [Number], outside: Scope) -> [Scope] {
  range_list(0, (figures.get(@count) else 0) / number.one)
    .map(done => item_scope(@body, @body.size, @inputs(done).size, figures, outside))
}

// The names after this many of a group's statements, for the item whose figures start at `first`.
pub spec fn item_scope(
  body: [Statement],
  count: Int,
  first: Int,
  figures: [Number],
  outside: Scope,
) -> Scope {
  if not 0 < count <= body.size { return input_scope(body, first, figures, outside) }
  scope = item_scope(body, count - 1, first, figures, outside)
  :definition(expression) = body[count - 1].content else return scope
  :value(body[count - 1].name, value(expression, scope), scope)
}

// Below a group, all that's left of each name is its total over the items.
pub spec fn with_sums(body: [Statement], count: Int, items: [Scope], outside: Scope) -> Scope {
  if not 0 < count <= body.size { return outside }
  name = body[count - 1].name
  :sum(name, sum_over(items, name), with_sums(body, count - 1, items, outside))
}

pub spec fn sum_over(items: [Scope], name: Text) -> Ratio {
  ratio.total(items.map(item => item.value_of(name)))
}

// The inputs outside groups, and then those of the groups among this many statements.
pub spec fn inputs(statements: [Statement], count: Int) -> [Input] {
  if not 0 < count <= statements.size { return declared(statements, none) }
  before = inputs(statements, count - 1)
  :group(body) = statements[count - 1].content else return before
  group = group_of(before, statements[count - 1].name, body)
  group.inputs(group.most_items())
}

// The names that a statement can use, if this many come before it.
pub spec fn scope_after(statements: [Statement], count: Int, figures: [Number]) -> Scope {
  if not 0 < count <= statements.size { return input_scope(statements, 0, figures, :empty) }
  scope = scope_after(statements, count - 1, figures)
  last = statements[count - 1]
  match last.content {
    :input(_) => scope
    :group(body) => {
      group = group_of(inputs(statements, count - 1), last.name, body)
      with_sums(body, body.size, group.items(figures, scope), scope)
    }
    :chart(written) => :chart(last.name, written.tiers, scope)
    :definition(expression) | :result(expression) =>
      :value(last.name, value(expression, scope), scope)
  }
}

pub spec fn first_results(statements: [Statement], count: Int, figures: [Number]) -> [Ratio] {
  if not 0 < count <= statements.size { return [] }
  before = first_results(statements, count - 1, figures)
  :result(expression) = statements[count - 1].content else return before
  before + [value(expression, scope_after(statements, count - 1, figures))]
}

// The file's results for one taxpayer, in order.
pub spec fn results(source: Source, figures: [Number]) -> [Ratio] {
  first_results(source.statements, source.statements.size, figures)
}
