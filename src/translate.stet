// Turns a file's tree into a formula. This is where names are looked up, and a formula is refused
// if it leaves its rounding unstated.
part proofs/translate

import ./chart { Chart, Column, Row }
import ./formula { Formula, Input }
import ./graph { Case, Graph }
import ./meaning
import ./number { Number, Places, Rounding, Way }
import ./ratio { Ratio }
import ./step { Operand }
import ./syntax { Expression, Mistake, Source, Statement, Tier }

type Named = value(Operand) | chart(Chart)
type Binding { at: Size, named: Named }

type Translator {
  graph: Graph = Graph(),
  names: Map<Text, Binding> = Map(),
  used: Set<Text> = Set(),
}

pub fn translate(source: Source) -> Formula {
  var translator = Translator {}, results = List<Size>()

  // Every input gets its node first, so that the sheet opens with the taxpayer's own figures.
  for statement in source.statements {
    :input(entry) = statement.content else continue
    operand = translator.graph.add_input(Input { name: statement.name, entry }, statement.label)
    translator.bind(statement, :value(operand))
  }

  for statement in source.statements {
    match statement.content {
      :input(_) => {}
      :chart(tiers) => translator.bind(statement, :chart(translator.chart(statement, tiers)))
      :definition(expression) => translator.define(statement, expression)
      :result(expression) => results.push(translator.define_result(statement, expression))
    }
  }

  if results.is_empty() { fail Mistake { at: 0, message: "the formula has no result" } }

  // A deduction that was declared and then forgotten would make every sheet wrong.
  for name, binding in translator.names {
    if not translator.used.has(name) {
      fail Mistake { at: binding.at, message: "`{name}` is never used" }
    }
  }

  Formula {
    title: source.title,
    language: source.language,
    inputs: translator.graph.inputs,
    nodes: translator.graph.nodes,
    results,
  }
}

fn Translator.bind(edit self, statement: Statement, take named: Named) {
  name = statement.name
  if @names.has(name) or is_built_in(name) {
    fail Mistake { at: statement.at, message: "the name `{name}` is already taken" }
  }

  @names[name] = Binding { at: statement.at, named }
  if statement.content is :result(_) { @used.add(name) }
}

fn Translator.define(edit self, statement: Statement, expression: Expression) {
  operand = @value(expression)
  named: Operand = if statement.label is some(label) {
    :earlier(@graph.label(operand, label))
  } else {
    operand
  }

  @bind(statement, :value(named))
}

fn Translator.define_result(edit self, statement: Statement, expression: Expression) -> Size {
  operand = @value(expression)
  states_rounding = expression.form is :call(name, _) and rounding_way(name) is not none
  if @graph.kind(operand) is :amount(places) and places > 2 and not states_rounding {
    message = "this result can have fractions of a cent, so round it, as in round(…, cents)"
    fail Mistake { at: expression.at, message }
  }

  node = @graph.label(operand, statement.label else panic("the parser requires a result's label"))
  @bind(statement, :value(:earlier(node)))
  node
}

fn Translator.chart(edit self, statement: Statement, tiers: [Tier]) -> Chart {
  claim every case: Case {
    if succeeds and @graph.leads_to(case) {
      (old @graph).leads_to(case) and is_made_from(result, tiers)
    }
  }

  // Official tariffs start at 0.01. Any later start would leave small amounts without a stated row.
  if tiers[0].start > number.unit(2) {
    fail Mistake { at: tiers[0].at, message: "the first row has to be from 0 or from 0.01" }
  }

  var rows = List<Row>()
  for done, tier in tiers {
    invariant rows.size == done
    invariant every case: Case {
      if @graph.leads_to(case) { (old @graph).leads_to(case) and states_tiers(rows, tiers) }
    }

    if rows.last() is some(above) and tier.start <= above.start {
      fail Mistake { at: tier.at, message: "each row has to start above the one before it" }
    }

    if (tier.amount is none) != (tiers[0].amount is none) {
      fail Mistake { at: tier.at, message: "give a fixed amount in every bracket, or in none" }
    }

    amount = tier.amount else @tax_below(tier, rows)
    rows.push(Row { start: tier.start, amount, rate: tier.rate else 0 })
  }

  title = statement.label else panic("the parser requires a chart's label")
  Chart { title, has_rates: tiers.any(tier => tier.rate is not none), rows }
}

// The fixed amount of a bracket that states only its rate: all the tax of the brackets below it.
fn Translator.tax_below(edit self, tier: Tier, below: [Row]) -> Number {
  proved require if below.last() is some(last) { last.start < tier.start }
  claim every case: Case {
    if succeeds and @graph.leads_to(case) {
      (old @graph).leads_to(case)
        and result * number.one
          == if below.last() is some(last) { tax_in(last, tier.start) } else { 0 }
    }
  }

  last = below.last() else return 0
  width = @graph.add_step(tier.at, :subtract, [:fixed(tier.start), :fixed(last.start)])
  tax = @graph.add_step(tier.at, :multiply(none), [width, :fixed(last.rate)])
  :fixed(total) = @graph.add_step(tier.at, :add, [tax, :fixed(last.amount)])
    else panic("fixed numbers that aren't negative are worked out")
  total
}

fn Translator.value(edit self, expression: Expression) -> Operand {
  at = expression.at
  match expression.form {
    :number(value) => :fixed(value)
    :name(name) => match @named(at, name) {
      :value(operand) => operand
      :chart(_) => fail Mistake { at, message: "a chart needs an amount, as in {name}(income)" }
    }
    :sum(added, subtracted) => @sum(at, added, subtracted)
    :product(_, _) => @product(expression, none)
    :call(name, arguments) if is_built_in(name) => @call(at, name, arguments)
    :call(name, arguments) => @look_up(at, name, arguments, none)
    :compare(left, comparison, right) =>
      @graph.add_step(at, :compare(comparison), [@amount(left), @amount(right)])
    :all_of(parts) => @graph.combine(at, :all_yes, parts.map(part => @question(part)))
    :any_of(parts) => @graph.combine(at, :any_yes, parts.map(part => @question(part)))
    :opposite(question) => @graph.add_step(at, :opposite, [@question(question)])
    :choice(question, if_yes, if_no) =>
      @graph.choose(at, @question(question), @amount(if_yes), @amount(if_no))
  }
}

fn Translator.amount(edit self, expression: Expression) -> Operand {
  operand = @value(expression)
  if @graph.kind(operand) is :question {
    fail Mistake { at: expression.at, message: "expected an amount, but this is a yes or a no" }
  }

  operand
}

fn Translator.question(edit self, expression: Expression) -> Operand {
  operand = @value(expression)
  if @graph.kind(operand) is not :question {
    fail Mistake { at: expression.at, message: "expected a yes or a no, but this is an amount" }
  }

  operand
}

fn Translator.amounts(edit self, expressions: [Expression]) -> List<Operand> {
  expressions.map(expression => @amount(expression))
}

fn Translator.named(edit self, at: Size, name: Str) -> Named {
  binding = @names.get(name) else fail Mistake { at, message: "`{name}` isn't defined above" }
  @used.add(name)
  binding.named
}

// Adding up each side first leaves one subtraction, so that no line is negative only for a while.
fn Translator.sum(edit self, at: Size, added: [Expression], subtracted: [Expression]) -> Operand {
  gains = @graph.combine(at, :add, @amounts(added))
  if subtracted.is_empty() { return gains }
  losses = @graph.combine(at, :add, @amounts(subtracted))
  @graph.add_step(at, :subtract, [gains, losses])
}

fn Translator.product(edit self, expression: Expression, rounding: Rounding?) -> Operand {
  at = expression.at
  var factors = List<Operand>(), divisors = List<Operand>()
  @gather(expression, edit factors, edit divisors)
  if divisors.is_empty() { return @graph.multiply(at, factors, rounding) }

  stated = rounding else fail Mistake {
    at,
    message: "a division has to be rounded at once, as in round(a / b, cents)",
  }

  @graph.divide(at, factors, divisors, stated)
}

// Looks through parentheses, so that (a / b) * c is the same as a / b * c.
fn Translator.gather(
  edit self,
  expression: Expression,
  edit factors: List<Operand>,
  edit divisors: List<Operand>,
) {
  :product(above, below) = expression.form else return factors.push(@amount(expression))
  for factor in above { @gather(factor, edit factors, edit divisors) }
  divisors.append(@amounts(below))
}

table rounding_way(name: Str) -> Way? {
  "round"           => :half_up
  "round_half_down" => :half_down
  "round_down"      => :down
  "round_up"        => :up
  else              => none
}

fn is_built_in(name: Str) -> Bool { name is "min" | "max" or rounding_way(name) is not none }

fn Translator.call(edit self, at: Size, name: Str, arguments: [Expression]) -> Operand {
  if rounding_way(name) is some(way) {
    [value, written] = arguments else fail Mistake {
      at,
      message: "`{name}` takes an amount, and then cents, pesos or a count of decimals",
    }

    return @round(value, Rounding { way, places: stated_places(written) })
  }

  if arguments.size < 2 {
    fail Mistake { at, message: "`{name}` takes two amounts or more" }
  }

  operands = @amounts(arguments)
  if name == "min" { @graph.combine(at, :smallest, operands) } else { @graph.largest(at, operands) }
}

fn Translator.look_up(
  edit self,
  at: Size,
  name: Str,
  arguments: [Expression],
  rounding: Rounding?,
) -> Operand {
  :chart(chart) = @named(at, name) else fail Mistake { at, message: "`{name}` isn't a chart" }
  [argument] = arguments else fail Mistake { at, message: "`{name}` takes one amount" }
  base = @amount(argument)
  @graph.look_up(at, chart, base, rounding)
}

fn stated_places(written: Expression) -> Places {
  places: Places? = match written.form {
    :name("cents") => 2
    :name("pesos") => 0
    :number(count) => syntax.as_places(count)
    else => none
  }

  places
    else fail Mistake { at: written.at, message: "expected cents, pesos or from 0 to 8 decimals" }
}

fn Translator.round(edit self, expression: Expression, rounding: Rounding) -> Operand {
  at = expression.at
  match expression.form {
    :product(_, _) => @product(expression, rounding)
    :choice(question, if_yes, if_no) =>
      @graph.choose(at, @question(question), @round(if_yes, rounding), @round(if_no, rounding))
    :call(name, arguments) if not is_built_in(name) => @look_up(at, name, arguments, rounding)
    else => @graph.round(at, @amount(expression), rounding)
  }
}
