// Builds a formula's nodes, one operation at a time. This is where repeated work is merged, fixed
// numbers are worked out, and each node's decimals are counted.
part graph/labels, graph/products, proofs/graph

import ./chart { Chart }
import ./formula {
  Formula, Input, Item, Kind, Label, Node, Sum, allows, sign_after, value_is_outcome,
}
import ./number { Number, Places, Rounding }
import ./ratio { Ratio }
import ./risk { Risk, risk_of }
import ./step { Operand, Operation, Step, adds_no_decimals, order_is_ignored }
import ./syntax { Mistake }

// A finished formula, and one taxpayer's figures. The claims here are about every case that a graph
// could lead to, so what's proved of a node stays true as more are added.
pub spec data Case { formula: Formula, figures: List<Number> }

pub spec fn Case.value(self, operand: Operand) -> Int { @formula.value_of(operand, @figures) }

pub spec fn Case.values(self, operands: [Operand]) -> [Int] {
  operands.map(operand => @value(operand))
}

pub spec fn Case.outcome(self, operation: Operation, operands: [Operand]) -> Int {
  step.outcome(operation, @values(operands), @figures)
}

pub spec fn Case.has_answers(self, operands: [Operand]) -> Bool {
  every operand in operands { is_of_kind(@value(operand), :question) }
}

pub spec fn Case.exact(self, operand: Operand) -> Ratio { ratio.of(@value(operand)) }

pub spec fn Case.product(self, factors: [Operand]) -> Ratio {
  ratio.product(factors.map(factor => @exact(factor)))
}

// The total of this many of the first amounts.
pub spec fn Case.total(self, amounts: [Operand], count: Int) -> Int {
  if 0 <= count <= amounts.size { @values(amounts)[..count].sum() } else { 0 }
}

// How many items the taxpayer has, by the input at this position.
pub spec fn Case.items(self, count: Size) -> Int { (@figures.get(count) else 0) / number.one }

// A group's questions are answered as by someone with this many items.
pub spec fn Case.has_items(self, questions: [Size?], items: Int) -> Bool {
  every done, question in questions {
    (done < items) == if question is some(node) { @value(:earlier(node)) != step.no } else { true }
  }
}

// The formula starts with these nodes' steps, and these inputs allow the figures.
pub spec fn Case.starts_with(self, inputs: [Input], nodes: [Node]) -> Bool {
  opaque

  inputs.size <= @figures.size
    and nodes.size <= @formula.nodes.size
    and (every index, input in inputs { allows(input.entry, @figures[index]) })
    and every at, node in nodes { @formula.nodes[at].step == node.step }
}

pub spec fn Graph.leads_to(self, case: Case) -> Bool { case.starts_with(@inputs, @nodes) }

pub spec fn is_of_kind(value: Int, kind: Kind) -> Bool {
  match kind {
    :amount(places) => value % number.unit(places) == 0
    :question => value == step.yes or value == step.no
  }
}

pub type Graph {
  pub readonly inputs: List<Input> = [],
  pub readonly nodes: List<Node> = [],
  positions: Map<Step, Size> = Map(),
}
  claim every known, at in @positions { at < @nodes.size and @nodes[at].step == known }

  // No node ever has more decimals than were counted for it.
  claim every case: Case {
    if case.starts_with(@inputs, @nodes) {
      every at, node in @nodes { is_of_kind(case.value(:earlier(at)), node.kind) }
    }
  }

  claim every method {
    every case: Case {
      if @leads_to(case) { (old self).leads_to(case) }
    }
  }

pub fn Graph.new() -> Graph { Graph {} }

fn next_node(
  inputs: [Input],
  nodes: [Node],
  step: Step,
  kind: Kind,
  label: Frozen<Label>?,
) -> Node {
  claim result.step == step and result.kind == kind

  risk = risk_of(nodes, step, source => nodes[source].risk)
  is_per_item = (step.operation is :input(index) and inputs[index].item is not none)
    or step.operands.any(operand => operand is :earlier(source) and nodes[source].is_per_item)
  Node { step, kind, sign: sign_after(inputs, nodes, step), risk, is_per_item, label }
}

pub fn Graph.add_input(edit self, take input: Input, label: Frozen<Label>?) -> Operand {
  claim @inputs == old @inputs + [input]
  claim every case: Case {
    if @leads_to(case) { case.value(result) == case.figures[old @inputs.size] }
  }

  step = Step { operation: :input(@inputs.size), operands: [] }
  kind: Kind = if input.entry is :amount(range) { :amount(range.places) } else { :question }
  @inputs.push(input)
  @nodes.push(next_node(@inputs, @nodes, step, kind, label))
  :earlier(@nodes.size - 1)
}

// Adds a node that no other work is merged with, so that it can have a line in a place of its own.
fn Graph.add_unshared(edit self, step: Step, label: Frozen<Label>? = none) -> Size {
  claim every case: Case {
    if @leads_to(case) {
      case.value(:earlier(result)) == case.outcome(step.operation, step.operands)
    }
  }

  kind = if step.operation is :repeat { @kind(step.operands[0]) } else { @kind_after(step) }
  @nodes.push(next_node(@inputs, @nodes, step, kind, label))
  proof follows_its_step(@inputs, @nodes, @nodes.size - 1)
  @nodes.size - 1
}

// Asks whether the taxpayer has this item. Returns none if the count's range makes that certain.
pub fn Graph.ask_for(edit self, item: Item) -> Size? {
  require @nodes[item.count].step.operation == :input(item.count)
  require @inputs[item.count].entry is :amount(counted) and counted.places == 0
  claim every case: Case {
    if @leads_to(case) {
      (item.number <= case.items(item.count))
        == if result is some(node) { case.value(:earlier(node)) != step.no } else { true }
    }
  }

  before: Number = (item.number - 1) * number.one
  if @inputs[item.count].entry is :amount(range) and range.low > before { return none }
  @add_unshared(Step {
    operation: :compare(:more),
    operands: [:earlier(item.count), :fixed(before)],
  })
}

// Adds up the items' amounts, as far as the first item whose question is answered No.
pub fn Graph.add_up(edit self, questions: [Size?], amounts: [Operand]) -> Sum {
  require questions.size == amounts.size and amounts.size > 0

  // Each item that the taxpayer has counts exactly once, and no other counts at all.
  claim every case: Case, items: Int {
    if @leads_to(case) and 0 <= items <= amounts.size and case.has_items(questions, items) {
      case.value(:earlier(result.node)) == case.total(amounts, items)
    }
  }

  var totals: List<Operand> = [:fixed(0), amounts[0]]
  for done in 1..amounts.size {
    invariant every case: Case {
      if @leads_to(case) {
        (old self).leads_to(case) and case.has_totals(totals, amounts)
      }
    }

    totals.push(@running_total(totals[done], amounts[done]))
  }

  var node = if amounts.size > 1 and totals[amounts.size] is :earlier(addition) {
    addition
  } else {
    @add_unshared(Step { operation: :repeat, operands: [totals[amounts.size]] })
  }

  totals[amounts.size] = :earlier(node)
  for done, question in reverse questions {
    invariant every case: Case, items: Int {
      if @leads_to(case) and done <= items <= amounts.size and case.has_items(questions, items) {
        case.value(:earlier(node)) == case.total(amounts, items)
      }
    }

    asked = question else continue
    operands: List<Operand> = [:earlier(asked), :earlier(node), totals[done]]
    node = @add_unshared(Step { operation: :choose, operands })
  }

  // Every reader works a sum out, so no condition has to protect its divisions.
  @nodes[node].risk = none
  @nodes[node].is_per_item = false
  Sum { amounts, totals, node }
}

// A fixed total that's too large is left to the sheet, since few readers may come to it.
fn Graph.running_total(edit self, before: Operand, amount: Operand) -> Operand {
  claim every case: Case {
    if @leads_to(case) {
      case.value(result) == case.value(before) + case.value(amount)
    }
  }

  if (before, amount) is (:fixed(a), :fixed(b)) and Number.of(a + b) is some(total) {
    return :fixed(total)
  }

  :earlier(@add_unshared(Step { operation: :add, operands: [before, amount] }))
}

pub fn Graph.choose(
  edit self,
  at: Size,
  question: Operand,
  if_yes: Operand,
  if_no: Operand,
) -> Operand {
  claim every case: Case {
    if succeeds and @leads_to(case) {
      case.value(result) == case.outcome(:choose, [question, if_yes, if_no])
    }
  }

  if @unlabeled(question, :opposite) is some([inner]) {
    return @choose_by_parts(at, inner, if_no, if_yes)
  }

  @choose_by_parts(at, question, if_yes, if_no)
}

// `if p and q then x else y` is `if p then (if q then x else y) else y`. If q and x divide by the
// same amount, that puts them in one branch, where they can share the quotient. It's only done if y
// can't stop the reader, since y would otherwise be repeated.
fn Graph.choose_by_parts(
  edit self,
  at: Size,
  question: Operand,
  if_yes: Operand,
  if_no: Operand,
) -> Operand {
  claim every case: Case {
    if succeeds and @leads_to(case) {
      case.value(result) == case.outcome(:choose, [question, if_yes, if_no])
    }
  }

  if @unlabeled(question, :choose) is some([first, a, b])
      and (a, b) is (rest, :fixed(settled)) | (:fixed(settled), rest) {
    (early, late) = if settled == step.no { (if_no, if_yes) } else { (if_yes, if_no) }
    if @risk(early) is none and @risk(late) is not none and @risk(late) == @risk(rest) {
      inner = @add_step(at, :choose, [rest, if_yes, if_no])
      (if_first, otherwise) = if b is :fixed(_) { (inner, early) } else { (early, inner) }
      return @add_step(at, :choose, [first, if_first, otherwise])
    }
  }

  @add_step(at, :choose, [question, if_yes, if_no])
}

fn Graph.risk(self, operand: Operand) -> Risk? {
  if operand is :earlier(node) { @nodes[node].risk } else { none }
}

// Each part that's skipped to protect a division puts the rest one branch deeper. So a condition
// with more parts than this is cut in half, to stay within the layout's limit on nesting.
const max_nested_parts = 32

// Joins some questions with `and`, or with `or`. A later part that may divide by zero goes in a
// branch, so that the reader only comes to it if the parts before it haven't settled the answer.
pub fn Graph.join(edit self, at: Size, operation: Operation, parts: [Operand]) -> Operand {
  proved require operation is :all_yes | :any_yes
  claim every case: Case {
    if succeeds and @leads_to(case) and case.has_answers(parts) {
      case.value(result) == case.outcome(operation, parts)
    }
  }

  risky = parts[1..].find_where(part => @risk(part) is not none)
    else return @combine(at, operation, parts)
  cut = if parts.size > max_nested_parts { parts.size / 2 } else { risky + 1 }
  first = @join(at, operation, parts[..cut])
  rest = @join(at, operation, parts[cut..])
  if operation is :all_yes {
    @choose(at, first, rest, :fixed(step.no))
  } else {
    @choose(at, first, :fixed(step.yes), rest)
  }
}

// The operands of a step that may be merged into another. One with a label keeps its own line.
fn Graph.unlabeled(self, operand: Operand, operation: Operation) -> List<Operand>? {
  claim every case: Case {
    if result is some(operands) and @leads_to(case) {
      case.value(operand) == case.outcome(operation, operands)
    }
  }

  :earlier(at) = operand else return none
  node = @nodes[at]
  proof follows_its_step(@inputs, @nodes, at)
  if node.step.operation == operation and node.label is none { node.step.operands } else { none }
}

// Dividing comes last, since a quotient can't be written down in full.
pub fn Graph.divide(
  edit self,
  at: Size,
  dividend: Operand,
  divisors: [Operand],
  rounding: Rounding,
) -> Operand {
  claim every case: Case, whole: Ratio {
    if succeeds and @leads_to(case) and case.exact(dividend).is_same(whole) {
      case.exact(result) == whole.over(case.product(divisors)).rounded(rounding)
    }
  }

  divisor = @multiply(at, divisors, none)
  if divisor == :fixed(0) { fail Mistake { at, message: "this divides by zero" } }
  prove every case: Case, whole: Ratio {
    if @leads_to(case) and case.exact(dividend).is_same(whole) {
      whole.over(case.product(divisors)).rounded(rounding)
        == ratio.of(case.outcome(:divide(rounding), [dividend, divisor]))
    }
  } by {
    ratio.divide_is_exact(
      case.value(dividend),
      whole,
      case.value(divisor),
      case.product(divisors),
      rounding,
    )
  }

  @add_step(at, :divide(rounding), [dividend, divisor])
}

// A bracket's tax is its fixed amount, plus its rate on whatever is above its start.
pub fn Graph.look_up(
  edit self,
  at: Size,
  chart: Chart,
  base: Operand,
  rounding: Rounding?,
) -> Operand {
  claim every case: Case {
    if succeeds and @leads_to(case) {
      case.exact(result).is_same(chart.exact(case.value(base)).rounded(rounding))
    }
  }

  if not chart.has_rates {
    cell = @add_step(at, :look_up(chart, :amount), [base])
    prove every case: Case {
      if @leads_to(case) {
        case.exact(cell).rounded(rounding).is_same(chart.exact(case.value(base)).rounded(rounding))
      }
    } by {
      ratio.same_roundings(case.exact(cell), chart.exact(case.value(base)), rounding)
    }

    return @round(at, cell, rounding)
  }

  start = @add_step(at, :look_up(chart, :start), [base])
  excess = @add_step(at, :subtract_or_zero, [base, start])
  rate = @add_step(at, :look_up(chart, :rate), [base])

  // If the fixed amounts need no rounding, then rounding the product is the same as rounding the
  // sum, since neither part is negative. That saves a line, and the copying of many decimals.
  places = chart.places(:amount)
  early = if rounding is some(stated) and places <= stated.places { rounding } else { none }
  tax = @multiply(at, [excess, rate], early)
  amount = @add_step(at, :look_up(chart, :amount), [base])
  total = @combine(at, :add, [tax, amount])
  prove every case: Case {
    if @leads_to(case) {
      case.exact(total).rounded(rounding).is_same(chart.exact(case.value(base)).rounded(rounding))
    }
  } by {
    case.product_of_pair(excess, rate)
    prove case.value(excess) == max(case.value(base) - case.value(start), 0)
    prove case.value(total) == case.value(tax) + case.value(amount)
    ratio.bracket_is_exact(
      case.value(excess),
      case.value(rate),
      case.value(tax),
      case.value(amount),
      places,
      early,
      rounding,
    )
  }

  @round(at, total, rounding)
}

pub fn Graph.round(edit self, at: Size, operand: Operand, rounding: Rounding?) -> Operand {
  claim every case: Case {
    if succeeds and @leads_to(case) { case.exact(result) == case.exact(operand).rounded(rounding) }
  }

  stated = rounding else return operand
  places = @places(operand)
  if places <= stated.places {
    prove every case: Case {
      if @leads_to(case) { case.exact(operand).rounded(stated) == case.exact(operand) }
    } by {
      ratio.needs_no_rounding(case.value(operand), places, stated)
    }

    return operand
  }

  prove every case: Case {
    case.exact(operand).rounded(stated) == ratio.of(case.outcome(:round(stated), [operand]))
  } by {
    ratio.round_is_exact(case.value(operand), stated)
  }

  @add_step(at, :round(stated), [operand])
}

// max(a - b, 0) is one line: "Subtract. If the answer is below zero, enter 0."
pub fn Graph.largest(edit self, at: Size, operands: [Operand]) -> Operand {
  claim every case: Case {
    if succeeds and @leads_to(case) { case.value(result) == case.outcome(:largest, operands) }
  }

  if in_order(operands) is [first, :fixed(0)] and @unlabeled(first, :subtract) is some(pair) {
    return @add_step(at, :subtract_or_zero, pair)
  }

  @combine(at, :largest, operands)
}

// Adds a step whose operands can go in any order, so that a + b and b + a share a line.
pub fn Graph.combine(edit self, at: Size, operation: Operation, operands: [Operand]) -> Operand {
  proved require operation.is_symmetric()
  claim every case: Case {
    if succeeds and @leads_to(case) {
      case.value(result)
        == if operands.size == 1 {
          case.value(operands[0])
        } else {
          case.outcome(operation, operands)
        }
    }
  }

  if operands.size == 1 { return operands[0] }
  ordered = in_order(operands)
  prove every case: Case {
    if operation.takes(operands.size) {
      case.outcome(operation, ordered) == case.outcome(operation, operands)
    }
  } by {
    permutation_map(ordered, operands, operand => case.value(operand))
    order_is_ignored(operation, case.values(ordered), case.values(operands), case.figures)
  }

  @add_step(at, operation, ordered)
}

fn in_order(operands: [Operand]) -> List<Operand> {
  claim is_permutation(result, operands)

  operands.sorted_by(operand => match operand {
    :earlier(node) => (0, i128(node))
    :fixed(value) => (1, i128(value))
  })
}

// Returns the step's value: a fixed number if it can be worked out now, and otherwise its one node.
pub fn Graph.add_step(edit self, at: Size, operation: Operation, operands: [Operand]) -> Operand {
  claim every case: Case {
    if succeeds and @leads_to(case) { case.value(result) == case.outcome(operation, operands) }
  }

  // A product that isn't rounded loses no decimals.
  claim every case: Case {
    if succeeds and operation == :multiply(none) and @leads_to(case) {
      case.value(result) * number.one == case.value(operands[0]) * case.value(operands[1])
    }
  }

  step = Step { operation, operands }
  kind = @kind_after(step)
  if kind is :amount(_) and work_out(at, step) is some(value) { return :fixed(value) }
  if @positions.get(step) is some(node) {
    proof follows_its_step(@inputs, @nodes, node)
    return :earlier(node)
  }

  @positions[step] = @nodes.size
  @nodes.push(next_node(@inputs, @nodes, step, kind, none))
  proof follows_its_step(@inputs, @nodes, @nodes.size - 1)
  :earlier(@nodes.size - 1)
}

// A negative number is left to the sheet, so that a subtraction always introduces the minus sign.
fn work_out(at: Size, known: Step) -> Number? {
  claim every case: Case {
    if succeeds and result is some(answer) and known.operation is not :input(_) {
      answer == case.outcome(known.operation, known.operands)
    }
  }

  var values = List<Number>()
  for operand in known.operands {
    :fixed(value) = operand else return none
    values.push(value)
  }

  answer = step.carry_out(known.operation, values, []) catch stop {
    match stop {
      :zero_divisor => panic("a fixed divisor of zero has been refused")
      :too_large => fail Mistake { at, message: "this comes to more than 15 digits" }
    }
  }

  if answer >= 0 { answer } else { none }
}

pub fn Graph.kind(self, operand: Operand) -> Kind {
  claim every case: Case {
    if @leads_to(case) { is_of_kind(case.value(operand), result) }
  }

  match operand {
    :fixed(value) => :amount(number.places_of(value))
    :earlier(node) => @nodes[node].kind
  }
}

fn Graph.places(self, operand: Operand) -> Places {
  claim every case: Case {
    if @leads_to(case) { case.value(operand) % number.unit(result) == 0 }
  }

  :amount(places) = @kind(operand) else panic("only an amount gets here")
  places
}

fn Graph.kind_after(self, step: Step) -> Kind {
  claim step.operation is not :input(_)
  claim every case: Case {
    if @leads_to(case) {
      is_of_kind(case.outcome(step.operation, step.operands), result)
    }
  }

  claim every case: Case {
    if step.operation == :multiply(none) and @leads_to(case) {
      case.value(step.operands[0]) * case.value(step.operands[1]) % number.one == 0
    }
  }

  operands = step.operands
  match step.operation {
    :multiply(some(rounding)) | :divide(rounding) | :round(rounding) => :amount(rounding.places)
    :multiply(none) =>
      :amount(@product_places(operands[0], operands[1]) else panic("`times` has seen that it fits"))
    :add | :subtract | :subtract_or_zero | :smallest | :largest => {
      kind = @widest(operands)
      prove every case: Case {
        if @leads_to(case) and kind is :amount(places) {
          case.outcome(step.operation, operands) % number.unit(places) == 0
        }
      } by {
        if kind is :amount(places) {
          adds_no_decimals(step.operation, case.values(operands), case.figures, places)
        }
      }

      kind
    }
    :look_up(chart, column) => :amount(chart.places(column))
    :choose if @are_answers(operands[1], operands[2]) or @are_answers(operands[2], operands[1]) =>
      :question
    :choose => @widest(operands[1..])
    :compare(_) | :all_yes | :any_yes | :opposite => :question
    :input(_) | :repeat => panic("these are made with their kinds")
  }
}

// Whether one branch of a choice is a question, and the other a fixed yes or no.
fn Graph.are_answers(self, asked: Operand, settled: Operand) -> Bool {
  @kind(asked) is :question and (settled == :fixed(step.yes) or settled == :fixed(step.no))
}

fn Graph.widest(self, amounts: [Operand]) -> Kind {
  claim result is :amount(_)
  claim every case: Case {
    if @leads_to(case) {
      every amount in amounts { is_of_kind(case.value(amount), result) }
    }
  }

  :amount(amounts.map(amount => @places(amount)).max() else panic("there are some amounts"))
}
