// Turns a file's tree into a formula. This is where names are looked up, repeated work is merged,
// and a formula is refused if it leaves its rounding unstated.
import ./formula { Formula, Input, Node }
import ./number { Number, Places, Rounding, Way }
import ./step { Operand, Operation, Step }
import ./syntax { Expression, Mistake, Source, Statement }

type Binding { at: Size, operand: Operand, is_used: Bool }

type Translator {
  nodes: List<Node> = [],
  positions: Map<Step, Size> = Map(),
  names: Map<Text, Binding> = Map(),
}

pub fn translate(source: Source) -> Formula {
  var translator = Translator {}, inputs = List<Input>(), results = List<Size>()

  // Every input gets its node first, so that the sheet opens with the taxpayer's own figures.
  for statement in source.statements {
    :input(entry) = statement.content else continue
    translator.nodes.push(Node {
      step: Step { operation: :input(inputs.size), operands: [] },
      places: entry.places,
      label: statement.label,
    })

    translator.bind(statement, :earlier(inputs.size))
    inputs.push(Input { name: statement.name, entry })
  }

  for statement in source.statements {
    match statement.content {
      :input(_) => {}
      :definition(expression) => translator.define(statement, expression)
      :result(expression) => results.push(translator.define_result(statement, expression))
    }
  }

  if results.is_empty() { fail Mistake { at: 0, message: "the formula has no result" } }

  // A deduction that was declared and then forgotten would make every sheet wrong.
  for name, binding in translator.names {
    if not binding.is_used {
      fail Mistake { at: binding.at, message: "`{name}` is never used" }
    }
  }

  Formula {
    title: source.title,
    language: source.language,
    inputs,
    nodes: translator.nodes,
    results,
  }
}

fn Translator.bind(edit self, statement: Statement, operand: Operand) {
  name = statement.name
  if @names.has(name) or is_built_in(name) {
    fail Mistake { at: statement.at, message: "the name `{name}` is already taken" }
  }

  @names[name] = Binding { at: statement.at, operand, is_used: statement.content is :result(_) }
}

fn Translator.define(edit self, statement: Statement, expression: Expression) {
  operand = @amount(expression)
  @bind(
    statement,
    if statement.label is some(label) { :earlier(@label(operand, label)) } else { operand },
  )
}

fn Translator.define_result(edit self, statement: Statement, expression: Expression) -> Size {
  operand = @amount(expression)
  states_rounding = expression.form is :call(name, _) and rounding_way(name) is not none
  if @places(operand) > 2 and not states_rounding {
    message = "this result can have fractions of a cent, so round it, as in round(…, cents)"
    fail Mistake { at: expression.at, message }
  }

  node = @label(operand, statement.label else panic("the parser requires a result's label"))
  @bind(statement, :earlier(node))
  node
}

// Returns a node that has this value and this label. It's a new one unless the value's has no
// label.
fn Translator.label(edit self, operand: Operand, label: Str) -> Size {
  if operand is :earlier(node) and @nodes[node].label is none {
    @nodes[node].label = label
    return node
  }

  @nodes.push(Node {
    step: Step { operation: :repeat, operands: [operand] },
    places: @places(operand),
    label,
  })

  @nodes.size - 1
}

fn Translator.amount(edit self, expression: Expression) -> Operand {
  at = expression.at
  match expression.form {
    :number(value) => :fixed(value)
    :name(name) => @look_up(at, name)
    :sum(added, subtracted) => @sum(at, added, subtracted)
    :product(_, _) => @product(expression, none)
    :call(name, arguments) => @call(at, name, arguments)
  }
}

fn Translator.amounts(edit self, expressions: [Expression]) -> List<Operand> {
  expressions.map(expression => @amount(expression))
}

fn Translator.look_up(edit self, at: Size, name: Str) -> Operand {
  edit binding = @names.get(name) else fail Mistake { at, message: "`{name}` isn't defined above" }
  binding.is_used = true
  binding.operand
}

// Adding up each side first leaves one subtraction, so that no line is negative only for a while.
fn Translator.sum(edit self, at: Size, added: [Expression], subtracted: [Expression]) -> Operand {
  gains = @combine(at, :add, @amounts(added))
  if subtracted.is_empty() { return gains }
  losses = @combine(at, :add, @amounts(subtracted))
  @add_step(at, :subtract, [gains, losses])
}

// Only the last step rounds. Dividing comes last, since a quotient can't be written down in full.
fn Translator.product(edit self, expression: Expression, rounding: Rounding?) -> Operand {
  at = expression.at
  var factors = List<Operand>(), divisors = List<Operand>()
  @gather(expression, edit factors, edit divisors)
  if divisors.is_empty() { return @multiply(at, factors, rounding) }

  stated = rounding else fail Mistake {
    at,
    message: "a division has to be rounded at once, as in round(a / b, cents)",
  }

  dividend = @multiply(at, factors, none)
  divisor = @multiply(at, divisors, none)
  if divisor == :fixed(0) { fail Mistake { at, message: "this divides by zero" } }
  @add_step(at, :divide(stated), [dividend, divisor])
}

// Looks through parentheses, so that (a / b) * c is the same as a / b * c.
fn Translator.gather(
  edit self,
  expression: Expression,
  edit factors: List<Operand>,
  edit divisors: List<Operand>,
) {
  :product(above, below) = expression.form else return factors.push(@amount(expression))
  for factor in above { @gather(factor, edit factors, edit divisors) }
  divisors.append(@amounts(below))
}

fn Translator.multiply(edit self, at: Size, factors: [Operand], rounding: Rounding?) -> Operand {
  if factors.size == 1 { return factors[0] }

  // Fixed numbers go first, so that they're multiplied here and not by the taxpayer.
  ordered = factors.sorted_by(factor => factor is :earlier(_))
  var product = ordered[0]
  for done in 1..ordered.size {
    pair = [product, ordered[done]]
    needs_rounding = done == ordered.size - 1
      and rounding is some(stated)
      and @places(pair[0]) + @places(pair[1]) > stated.places
    product = @combine(at, :multiply(if needs_rounding { rounding } else { none }), pair)
  }

  product
}

table rounding_way(name: Str) -> Way? {
  "round"           => :half_up
  "round_half_down" => :half_down
  "round_down"      => :down
  "round_up"        => :up
  else              => none
}

fn is_built_in(name: Str) -> Bool { name is "min" | "max" or rounding_way(name) is not none }

fn Translator.call(edit self, at: Size, name: Str, arguments: [Expression]) -> Operand {
  if rounding_way(name) is some(way) {
    [value, written] = arguments else fail Mistake {
      at,
      message: "`{name}` takes an amount, and then cents, pesos or a count of decimals",
    }

    return @round(value, Rounding { way, places: stated_places(written) })
  }

  if not is_built_in(name) {
    fail Mistake { at, message: "there's no function called `{name}`" }
  }

  if arguments.size < 2 {
    fail Mistake { at, message: "`{name}` takes two amounts or more" }
  }

  operands = @amounts(arguments)
  if name == "min" { @combine(at, :smallest, operands) } else { @largest(at, operands) }
}

fn stated_places(written: Expression) -> Places {
  places: Places? = match written.form {
    :name("cents") => 2
    :name("pesos") => 0
    :number(count) => syntax.as_places(count)
    else => none
  }

  places
    else fail Mistake { at: written.at, message: "expected cents, pesos or from 0 to 8 decimals" }
}

fn Translator.round(edit self, expression: Expression, rounding: Rounding) -> Operand {
  if expression.form is :product(_, _) { return @product(expression, rounding) }
  operand = @amount(expression)
  if @places(operand) <= rounding.places { return operand }
  @add_step(expression.at, :round(rounding), [operand])
}

// max(a - b, 0) is one line: "Subtract. If the answer is below zero, enter 0."
fn Translator.largest(edit self, at: Size, operands: [Operand]) -> Operand {
  if in_order(operands) is [:earlier(node), :fixed(0)]
      and @nodes[node].step.operation is :subtract
      and @nodes[node].label is none {
    return @add_step(at, :subtract_or_zero, @nodes[node].step.operands)
  }

  @combine(at, :largest, operands)
}

// Adds a step whose operands can go in any order, so that a + b and b + a share a line.
fn Translator.combine(edit self, at: Size, operation: Operation, operands: [Operand]) -> Operand {
  if operands.size == 1 { operands[0] } else { @add_step(at, operation, in_order(operands)) }
}

fn in_order(operands: [Operand]) -> List<Operand> {
  operands.sorted_by(operand => match operand {
    :earlier(node) => (0, i128(node))
    :fixed(value) => (1, i128(value))
  })
}

// Returns the step's value: a fixed number if it can be worked out now, and otherwise its one node.
fn Translator.add_step(edit self, at: Size, operation: Operation, operands: [Operand]) -> Operand {
  step = Step { operation, operands }
  places = Places.of(@places_after(step)) else fail Mistake {
    at,
    message: "this can have more than 8 decimals, so round it or a part of it",
  }

  if work_out(at, step) is some(value) { return :fixed(value) }
  if @positions.get(step) is some(node) { return :earlier(node) }
  @positions[step] = @nodes.size
  @nodes.push(Node { step, places })
  :earlier(@nodes.size - 1)
}

// A negative number is left to the sheet, so that a subtraction always introduces the minus sign.
fn work_out(at: Size, known: Step) -> Number? {
  var values = List<Number>()
  for operand in known.operands {
    :fixed(value) = operand else return none
    values.push(value)
  }

  answer = step.carry_out(known.operation, values, []) catch stop {
    match stop {
      :zero_divisor => panic("a fixed divisor of zero has been refused")
      :too_large => fail Mistake { at, message: "this comes to more than 15 digits" }
    }
  }

  if answer >= 0 { answer } else { none }
}

fn Translator.places(self, operand: Operand) -> Places {
  match operand {
    :fixed(value) => number.places_of(value)
    :earlier(node) => @nodes[node].places
  }
}

fn Translator.places_after(self, step: Step) -> Int {
  places = step.operands.map(operand => Int(@places(operand)))
  match step.operation {
    :multiply(some(rounding)) | :divide(rounding) | :round(rounding) => rounding.places
    :multiply(none) => places.sum()
    :repeat | :add | :subtract | :subtract_or_zero | :smallest | :largest =>
      places.max() else panic("these have operands")
    :input(_) => panic("an input states its own decimals")
  }
}
