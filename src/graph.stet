// Builds a formula's nodes, one operation at a time. This is where repeated work is merged, fixed
// numbers are worked out, and each node's decimals are counted.
import ./chart { Chart }
import ./formula { Input, Kind, Node }
import ./number { Number, Places, Rounding }
import ./step { Operand, Operation, Step }
import ./syntax { Mistake }

pub type Graph {
  pub readonly inputs: List<Input> = [],
  pub readonly nodes: List<Node> = [],
  positions: Map<Step, Size> = Map(),
}

pub fn Graph.new() -> Graph { Graph {} }

pub fn Graph.add_input(edit self, take input: Input, label: Text?) -> Operand {
  @nodes.push(Node {
    step: Step { operation: :input(@inputs.size), operands: [] },
    kind: if input.entry is :amount(range) { :amount(range.places) } else { :question },
    label,
  })

  @inputs.push(input)
  :earlier(@nodes.size - 1)
}

// Returns a node that has this value and this label. It's a new one unless the value's has no
// label.
pub fn Graph.label(edit self, operand: Operand, label: Str) -> Size {
  if operand is :earlier(node) and @nodes[node].label is none {
    @nodes[node].label = label
    return node
  }

  @nodes.push(Node {
    step: Step { operation: :repeat, operands: [operand] },
    kind: @kind(operand),
    label,
  })

  @nodes.size - 1
}

pub fn Graph.choose(
  edit self,
  at: Size,
  question: Operand,
  if_yes: Operand,
  if_no: Operand,
) -> Operand {
  if @unlabeled(question, :opposite) is some([inner]) {
    return @add_step(at, :choose, [inner, if_no, if_yes])
  }

  @add_step(at, :choose, [question, if_yes, if_no])
}

// The operands of a step that may be merged into another. One with a label keeps its own line.
fn Graph.unlabeled(self, operand: Operand, operation: Operation) -> List<Operand>? {
  :earlier(at) = operand else return none
  node = @nodes[at]
  if node.step.operation == operation and node.label is none { node.step.operands } else { none }
}

// Only the last step rounds.
pub fn Graph.multiply(edit self, at: Size, factors: [Operand], rounding: Rounding?) -> Operand {
  if factors.size == 1 { return @round(at, factors[0], rounding) }

  // Fixed numbers are multiplied here, and not by the taxpayer.
  fixed = factors.filter(factor => factor is :fixed(_))
  var ordered = factors.filter(factor => factor is :earlier(_))
  if fixed.is_empty() or ordered.is_empty() {
    ordered.append(fixed)
  } else {
    ordered.push(@multiply(at, fixed, none))
  }

  // Leaving the factor with the most decimals for last gives the fewest to copy on the way.
  ordered.sort_by(factor => @places(factor))
  var product = ordered[0]
  for done in 1..ordered.size {
    pair = [product, ordered[done]]
    needs_rounding = done == ordered.size - 1
      and rounding is some(stated)
      and @places(pair[0]) + @places(pair[1]) > stated.places
    product = @combine(at, :multiply(if needs_rounding { rounding } else { none }), pair)
  }

  product
}

// Dividing comes last, since a quotient can't be written down in full.
pub fn Graph.divide(
  edit self,
  at: Size,
  factors: [Operand],
  divisors: [Operand],
  rounding: Rounding,
) -> Operand {
  dividend = @multiply(at, factors, none)
  divisor = @multiply(at, divisors, none)
  if divisor == :fixed(0) { fail Mistake { at, message: "this divides by zero" } }
  @add_step(at, :divide(rounding), [dividend, divisor])
}

// A bracket's tax is its fixed amount, plus its rate on whatever is above its start.
pub fn Graph.look_up(
  edit self,
  at: Size,
  chart: Chart,
  base: Operand,
  rounding: Rounding?,
) -> Operand {
  if not chart.has_rates {
    return @round(at, @add_step(at, :look_up(chart, :amount), [base]), rounding)
  }

  start = @add_step(at, :look_up(chart, :start), [base])
  excess = @add_step(at, :subtract_or_zero, [base, start])
  rate = @add_step(at, :look_up(chart, :rate), [base])

  // If the fixed amounts need no rounding, then rounding the product is the same as rounding the
  // sum, since neither part is negative. That saves a line, and the copying of many decimals.
  rounds_early = rounding is some(stated) and chart.places(:amount) <= stated.places
  tax = @multiply(at, [excess, rate], if rounds_early { rounding } else { none })
  amount = @add_step(at, :look_up(chart, :amount), [base])
  @round(at, @combine(at, :add, [tax, amount]), rounding)
}

pub fn Graph.round(edit self, at: Size, operand: Operand, rounding: Rounding?) -> Operand {
  stated = rounding else return operand
  if @places(operand) <= stated.places { return operand }
  @add_step(at, :round(stated), [operand])
}

// max(a - b, 0) is one line: "Subtract. If the answer is below zero, enter 0."
pub fn Graph.largest(edit self, at: Size, operands: [Operand]) -> Operand {
  if in_order(operands) is [first, :fixed(0)] and @unlabeled(first, :subtract) is some(pair) {
    return @add_step(at, :subtract_or_zero, pair)
  }

  @combine(at, :largest, operands)
}

// Adds a step whose operands can go in any order, so that a + b and b + a share a line.
pub fn Graph.combine(edit self, at: Size, operation: Operation, operands: [Operand]) -> Operand {
  if operands.size == 1 { operands[0] } else { @add_step(at, operation, in_order(operands)) }
}

fn in_order(operands: [Operand]) -> List<Operand> {
  operands.sorted_by(operand => match operand {
    :earlier(node) => (0, i128(node))
    :fixed(value) => (1, i128(value))
  })
}

// Returns the step's value: a fixed number if it can be worked out now, and otherwise its one node.
pub fn Graph.add_step(edit self, at: Size, operation: Operation, operands: [Operand]) -> Operand {
  step = Step { operation, operands }
  kind = @kind_after(step) else fail Mistake {
    at,
    message: "this can have more than 8 decimals, so round it or a part of it",
  }

  if kind is :amount(_) and work_out(at, step) is some(value) { return :fixed(value) }
  if @positions.get(step) is some(node) { return :earlier(node) }
  @positions[step] = @nodes.size
  @nodes.push(Node { step, kind })
  :earlier(@nodes.size - 1)
}

// A negative number is left to the sheet, so that a subtraction always introduces the minus sign.
fn work_out(at: Size, known: Step) -> Number? {
  var values = List<Number>()
  for operand in known.operands {
    :fixed(value) = operand else return none
    values.push(value)
  }

  answer = step.carry_out(known.operation, values, []) catch stop {
    match stop {
      :zero_divisor => panic("a fixed divisor of zero has been refused")
      :too_large => fail Mistake { at, message: "this comes to more than 15 digits" }
    }
  }

  if answer >= 0 { answer } else { none }
}

pub fn Graph.kind(self, operand: Operand) -> Kind {
  match operand {
    :fixed(value) => :amount(number.places_of(value))
    :earlier(node) => @nodes[node].kind
  }
}

fn Graph.places(self, operand: Operand) -> Places {
  :amount(places) = @kind(operand) else panic("only an amount gets here")
  places
}

// Returns none if the answer can have more decimals than a line holds.
fn Graph.kind_after(self, step: Step) -> Kind? {
  operands = step.operands
  match step.operation {
    :multiply(some(rounding)) | :divide(rounding) | :round(rounding) => :amount(rounding.places)
    :multiply(none) => :amount(try Places.of(@places(operands[0]) + @places(operands[1])))
    :add | :subtract | :subtract_or_zero | :smallest | :largest => @widest(operands)
    :look_up(chart, column) => :amount(chart.places(column))
    :choose => @widest(operands[1..])
    :compare(_) | :all_yes | :any_yes | :opposite => :question
    :input(_) | :repeat => panic("these are made with their kinds")
  }
}

fn Graph.widest(self, amounts: [Operand]) -> Kind {
  :amount(amounts.map(amount => @places(amount)).max() else panic("there are some amounts"))
}
