// Turns a file's tree into a formula. This is where names are looked up, repeated work is merged,
// and a formula is refused if it leaves its rounding unstated.
import ./chart { Chart, Row }
import ./formula { Formula, Input, Kind, Node }
import ./number { Number, Places, Rounding, Way }
import ./step { Operand, Operation, Step }
import ./syntax { Expression, Mistake, Source, Statement, Tier }

type Meaning = value(Operand) | chart(Chart)
type Binding { at: Size, meaning: Meaning, is_used: Bool }

type Translator {
  nodes: List<Node> = [],
  positions: Map<Step, Size> = Map(),
  names: Map<Text, Binding> = Map(),
}

pub fn translate(source: Source) -> Formula {
  var translator = Translator {}, inputs = List<Input>(), results = List<Size>()

  // Every input gets its node first, so that the sheet opens with the taxpayer's own figures.
  for statement in source.statements {
    :input(entry) = statement.content else continue
    translator.nodes.push(Node {
      step: Step { operation: :input(inputs.size), operands: [] },
      kind: if entry is :amount(range) { :amount(range.places) } else { :question },
      label: statement.label,
    })

    translator.bind(statement, :value(:earlier(inputs.size)))
    inputs.push(Input { name: statement.name, entry })
  }

  for statement in source.statements {
    match statement.content {
      :input(_) => {}
      :chart(tiers) | :brackets(tiers) => translator.define_chart(statement, tiers)
      :definition(expression) => translator.define(statement, expression)
      :result(expression) => results.push(translator.define_result(statement, expression))
    }
  }

  if results.is_empty() { fail Mistake { at: 0, message: "the formula has no result" } }

  // A deduction that was declared and then forgotten would make every sheet wrong.
  for name, binding in translator.names {
    if not binding.is_used {
      fail Mistake { at: binding.at, message: "`{name}` is never used" }
    }
  }

  Formula {
    title: source.title,
    language: source.language,
    inputs,
    nodes: translator.nodes,
    results,
  }
}

fn Translator.bind(edit self, statement: Statement, take meaning: Meaning) {
  name = statement.name
  if @names.has(name) or is_built_in(name) {
    fail Mistake { at: statement.at, message: "the name `{name}` is already taken" }
  }

  @names[name] = Binding { at: statement.at, meaning, is_used: statement.content is :result(_) }
}

fn Translator.define(edit self, statement: Statement, expression: Expression) {
  operand = @value(expression)
  named: Operand = if statement.label is some(label) {
    :earlier(@label(operand, label))
  } else {
    operand
  }

  @bind(statement, :value(named))
}

fn Translator.define_result(edit self, statement: Statement, expression: Expression) -> Size {
  operand = @value(expression)
  states_rounding = expression.form is :call(name, _) and rounding_way(name) is not none
  if @kind(operand) is :amount(places) and places > 2 and not states_rounding {
    message = "this result can have fractions of a cent, so round it, as in round(…, cents)"
    fail Mistake { at: expression.at, message }
  }

  node = @label(operand, statement.label else panic("the parser requires a result's label"))
  @bind(statement, :value(:earlier(node)))
  node
}

fn Translator.define_chart(edit self, statement: Statement, tiers: [Tier]) {
  // Official tariffs start at 0.01. Any later start would leave small amounts without a stated row.
  if tiers[0].start > number.unit(2) {
    fail Mistake { at: tiers[0].at, message: "the first row has to be from 0 or from 0.01" }
  }

  var rows = List<Row>()
  for tier in tiers {
    if rows.last() is some(above) and tier.start <= above.start {
      fail Mistake { at: tier.at, message: "each row has to start above the one before it" }
    }

    if (tier.amount is none) != (tiers[0].amount is none) {
      fail Mistake { at: tier.at, message: "give a fixed amount in every bracket, or in none" }
    }

    amount = tier.amount else @tax_below(tier, rows)
    rows.push(Row { start: tier.start, amount, rate: tier.rate else 0 })
  }

  title = statement.label else panic("the parser requires a chart's label")
  @bind(statement, :chart(Chart { title, has_rates: statement.content is :brackets(_), rows }))
}

// The fixed amount of a bracket that states only its rate: all the tax of the brackets below it.
fn Translator.tax_below(edit self, tier: Tier, below: [Row]) -> Number {
  last = below.last() else return 0
  width = @add_step(tier.at, :subtract, [:fixed(tier.start), :fixed(last.start)])
  tax = @add_step(tier.at, :multiply(none), [width, :fixed(last.rate)])
  :fixed(total) = @add_step(tier.at, :add, [tax, :fixed(last.amount)])
    else panic("fixed numbers that aren't negative are worked out")
  total
}

// Returns a node that has this value and this label. It's a new one unless the value's has no
// label.
fn Translator.label(edit self, operand: Operand, label: Str) -> Size {
  if operand is :earlier(node) and @nodes[node].label is none {
    @nodes[node].label = label
    return node
  }

  @nodes.push(Node {
    step: Step { operation: :repeat, operands: [operand] },
    kind: @kind(operand),
    label,
  })

  @nodes.size - 1
}

fn Translator.value(edit self, expression: Expression) -> Operand {
  at = expression.at
  match expression.form {
    :number(value) => :fixed(value)
    :name(name) => match @meaning(at, name) {
      :value(operand) => operand
      :chart(_) => fail Mistake { at, message: "a chart needs an amount, as in {name}(income)" }
    }
    :sum(added, subtracted) => @sum(at, added, subtracted)
    :product(_, _) => @product(expression, none)
    :call(name, arguments) if is_built_in(name) => @call(at, name, arguments)
    :call(name, arguments) => @look_up(at, name, arguments, none)
    :compare(left, comparison, right) =>
      @add_step(at, :compare(comparison), [@amount(left), @amount(right)])
    :all_of(parts) => @combine(at, :all_yes, parts.map(part => @question(part)))
    :any_of(parts) => @combine(at, :any_yes, parts.map(part => @question(part)))
    :opposite(question) => @add_step(at, :opposite, [@question(question)])
    :choice(question, if_yes, if_no) =>
      @choose(at, @question(question), @amount(if_yes), @amount(if_no))
  }
}

fn Translator.amount(edit self, expression: Expression) -> Operand {
  operand = @value(expression)
  if @kind(operand) is :question {
    fail Mistake { at: expression.at, message: "expected an amount, but this is a yes or a no" }
  }

  operand
}

fn Translator.question(edit self, expression: Expression) -> Operand {
  operand = @value(expression)
  if @kind(operand) is not :question {
    fail Mistake { at: expression.at, message: "expected a yes or a no, but this is an amount" }
  }

  operand
}

fn Translator.choose(
  edit self,
  at: Size,
  question: Operand,
  if_yes: Operand,
  if_no: Operand,
) -> Operand {
  if @unlabeled(question, :opposite) is some([inner]) {
    return @add_step(at, :choose, [inner, if_no, if_yes])
  }

  @add_step(at, :choose, [question, if_yes, if_no])
}

// The operands of a step that may be merged into another. One with a label keeps its own line.
fn Translator.unlabeled(self, operand: Operand, operation: Operation) -> List<Operand>? {
  :earlier(at) = operand else return none
  node = @nodes[at]
  if node.step.operation == operation and node.label is none { node.step.operands } else { none }
}

fn Translator.amounts(edit self, expressions: [Expression]) -> List<Operand> {
  expressions.map(expression => @amount(expression))
}

fn Translator.meaning(edit self, at: Size, name: Str) -> Meaning {
  edit binding = @names.get(name) else fail Mistake { at, message: "`{name}` isn't defined above" }
  binding.is_used = true
  binding.meaning
}

// Adding up each side first leaves one subtraction, so that no line is negative only for a while.
fn Translator.sum(edit self, at: Size, added: [Expression], subtracted: [Expression]) -> Operand {
  gains = @combine(at, :add, @amounts(added))
  if subtracted.is_empty() { return gains }
  losses = @combine(at, :add, @amounts(subtracted))
  @add_step(at, :subtract, [gains, losses])
}

// Only the last step rounds. Dividing comes last, since a quotient can't be written down in full.
fn Translator.product(edit self, expression: Expression, rounding: Rounding?) -> Operand {
  at = expression.at
  var factors = List<Operand>(), divisors = List<Operand>()
  @gather(expression, edit factors, edit divisors)
  if divisors.is_empty() { return @multiply(at, factors, rounding) }

  stated = rounding else fail Mistake {
    at,
    message: "a division has to be rounded at once, as in round(a / b, cents)",
  }

  dividend = @multiply(at, factors, none)
  divisor = @multiply(at, divisors, none)
  if divisor == :fixed(0) { fail Mistake { at, message: "this divides by zero" } }
  @add_step(at, :divide(stated), [dividend, divisor])
}

// Looks through parentheses, so that (a / b) * c is the same as a / b * c.
fn Translator.gather(
  edit self,
  expression: Expression,
  edit factors: List<Operand>,
  edit divisors: List<Operand>,
) {
  :product(above, below) = expression.form else return factors.push(@amount(expression))
  for factor in above { @gather(factor, edit factors, edit divisors) }
  divisors.append(@amounts(below))
}

fn Translator.multiply(edit self, at: Size, factors: [Operand], rounding: Rounding?) -> Operand {
  if factors.size == 1 { return factors[0] }

  // Fixed numbers are multiplied here, and not by the taxpayer.
  fixed = factors.filter(factor => factor is :fixed(_))
  var ordered = factors.filter(factor => factor is :earlier(_))
  if fixed.is_empty() or ordered.is_empty() {
    ordered.append(fixed)
  } else {
    ordered.push(@multiply(at, fixed, none))
  }

  // Leaving the factor with the most decimals for last gives the fewest to copy on the way.
  ordered.sort_by(factor => @places(factor))
  var product = ordered[0]
  for done in 1..ordered.size {
    pair = [product, ordered[done]]
    needs_rounding = done == ordered.size - 1
      and rounding is some(stated)
      and @places(pair[0]) + @places(pair[1]) > stated.places
    product = @combine(at, :multiply(if needs_rounding { rounding } else { none }), pair)
  }

  product
}

table rounding_way(name: Str) -> Way? {
  "round"           => :half_up
  "round_half_down" => :half_down
  "round_down"      => :down
  "round_up"        => :up
  else              => none
}

fn is_built_in(name: Str) -> Bool { name is "min" | "max" or rounding_way(name) is not none }

fn Translator.call(edit self, at: Size, name: Str, arguments: [Expression]) -> Operand {
  if rounding_way(name) is some(way) {
    [value, written] = arguments else fail Mistake {
      at,
      message: "`{name}` takes an amount, and then cents, pesos or a count of decimals",
    }

    return @round(value, Rounding { way, places: stated_places(written) })
  }

  if arguments.size < 2 {
    fail Mistake { at, message: "`{name}` takes two amounts or more" }
  }

  operands = @amounts(arguments)
  if name == "min" { @combine(at, :smallest, operands) } else { @largest(at, operands) }
}

// A bracket's tax is its fixed amount, plus its rate on whatever is above its start.
fn Translator.look_up(
  edit self,
  at: Size,
  name: Str,
  arguments: [Expression],
  rounding: Rounding?,
) -> Operand {
  :chart(chart) = @meaning(at, name) else fail Mistake { at, message: "`{name}` isn't a chart" }
  [argument] = arguments else fail Mistake { at, message: "`{name}` takes one amount" }
  base = @amount(argument)
  if not chart.has_rates { return @add_step(at, :look_up(chart, :amount), [base]) }

  start = @add_step(at, :look_up(chart, :start), [base])
  excess = @add_step(at, :subtract_or_zero, [base, start])
  rate = @add_step(at, :look_up(chart, :rate), [base])

  // If the fixed amounts need no rounding, then rounding the product is the same as rounding the
  // sum, since neither part is negative. That saves a line, and the copying of many decimals.
  rounds_early = rounding is some(stated) and chart.places(:amount) <= stated.places
  tax = @multiply(at, [excess, rate], if rounds_early { rounding } else { none })
  @combine(at, :add, [tax, @add_step(at, :look_up(chart, :amount), [base])])
}

fn stated_places(written: Expression) -> Places {
  places: Places? = match written.form {
    :name("cents") => 2
    :name("pesos") => 0
    :number(count) => syntax.as_places(count)
    else => none
  }

  places
    else fail Mistake { at: written.at, message: "expected cents, pesos or from 0 to 8 decimals" }
}

fn Translator.round(edit self, expression: Expression, rounding: Rounding) -> Operand {
  at = expression.at
  match expression.form {
    :product(_, _) => @product(expression, rounding)
    :choice(question, if_yes, if_no) =>
      @choose(at, @question(question), @round(if_yes, rounding), @round(if_no, rounding))
    :call(name, arguments) if not is_built_in(name) =>
      @round_operand(at, @look_up(at, name, arguments, rounding), rounding)
    else => @round_operand(at, @amount(expression), rounding)
  }
}

fn Translator.round_operand(edit self, at: Size, operand: Operand, rounding: Rounding) -> Operand {
  if @places(operand) <= rounding.places { return operand }
  @add_step(at, :round(rounding), [operand])
}

// max(a - b, 0) is one line: "Subtract. If the answer is below zero, enter 0."
fn Translator.largest(edit self, at: Size, operands: [Operand]) -> Operand {
  if in_order(operands) is [first, :fixed(0)] and @unlabeled(first, :subtract) is some(pair) {
    return @add_step(at, :subtract_or_zero, pair)
  }

  @combine(at, :largest, operands)
}

// Adds a step whose operands can go in any order, so that a + b and b + a share a line.
fn Translator.combine(edit self, at: Size, operation: Operation, operands: [Operand]) -> Operand {
  if operands.size == 1 { operands[0] } else { @add_step(at, operation, in_order(operands)) }
}

fn in_order(operands: [Operand]) -> List<Operand> {
  operands.sorted_by(operand => match operand {
    :earlier(node) => (0, i128(node))
    :fixed(value) => (1, i128(value))
  })
}

// Returns the step's value: a fixed number if it can be worked out now, and otherwise its one node.
fn Translator.add_step(edit self, at: Size, operation: Operation, operands: [Operand]) -> Operand {
  step = Step { operation, operands }
  kind = @kind_after(step) else fail Mistake {
    at,
    message: "this can have more than 8 decimals, so round it or a part of it",
  }

  if kind is :amount(_) and work_out(at, step) is some(value) { return :fixed(value) }
  if @positions.get(step) is some(node) { return :earlier(node) }
  @positions[step] = @nodes.size
  @nodes.push(Node { step, kind })
  :earlier(@nodes.size - 1)
}

// A negative number is left to the sheet, so that a subtraction always introduces the minus sign.
fn work_out(at: Size, known: Step) -> Number? {
  var values = List<Number>()
  for operand in known.operands {
    :fixed(value) = operand else return none
    values.push(value)
  }

  answer = step.carry_out(known.operation, values, []) catch stop {
    match stop {
      :zero_divisor => panic("a fixed divisor of zero has been refused")
      :too_large => fail Mistake { at, message: "this comes to more than 15 digits" }
    }
  }

  if answer >= 0 { answer } else { none }
}

fn Translator.kind(self, operand: Operand) -> Kind {
  match operand {
    :fixed(value) => :amount(number.places_of(value))
    :earlier(node) => @nodes[node].kind
  }
}

fn Translator.places(self, operand: Operand) -> Places {
  :amount(places) = @kind(operand) else panic("only an amount gets here")
  places
}

// Returns none if the answer can have more decimals than a line holds.
fn Translator.kind_after(self, step: Step) -> Kind? {
  operands = step.operands
  match step.operation {
    :multiply(some(rounding)) | :divide(rounding) | :round(rounding) => :amount(rounding.places)
    :multiply(none) => :amount(try Places.of(@places(operands[0]) + @places(operands[1])))
    :add | :subtract | :subtract_or_zero | :smallest | :largest => @widest(operands)
    :look_up(chart, column) => :amount(chart.places(column))
    :choose => @widest(operands[1..])
    :compare(_) | :all_yes | :any_yes | :opposite => :question
    :input(_) | :repeat => panic("these are made with their kinds")
  }
}

fn Translator.widest(self, amounts: [Operand]) -> Kind {
  :amount(amounts.map(amount => @places(amount)).max() else panic("there are some amounts"))
}
