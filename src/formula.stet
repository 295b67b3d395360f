// A formula as a graph of simple steps. Work that's written twice has one node, apart from a
// group's questions and totals, and the copies of a value that carry a label.
//
// Throughout the program, `inputs` are what a formula declares, and `figures` are one taxpayer's
// numbers for them.
import ./number { Number, Places }
import ./risk { Risk }
import ./step { Operand, Operation, Step }
import ./syntax { Entry, Language, Quoted }

pub const max_items = 60
pub type ItemNumber = Int where 1 <= it <= max_items

// One employer, child or month of a group. `count` is the position of the input that counts them.
pub data Item { count: Size, number: ItemNumber }

// A group's input appears once for each item.
pub data Input { name: Text, entry: Entry, item: Item? }

// Whether the input is outside any group, or is for an item that the taxpayer has.
pub spec fn is_asked(input: Input, figures: [Number]) -> Bool {
  item = input.item else return true
  item.number <= (figures.get(item.count) else 0) / number.one
}

// Whether the taxpayer may write this on an input's line.
pub spec fn allows(entry: Entry, figure: Int) -> Bool {
  :amount(range) = entry else return figure == step.yes or figure == step.no
  figure % number.unit(range.places) == 0
    and figure >= range.low
    and if range.high is some(high) { figure <= high } else { true }
}

pub spec fn allows_all(inputs: [Input], figures: [Number]) -> Bool {
  figures.size == inputs.size
    and every index, input in inputs { allows(input.entry, figures[index]) }
}

// An amount comes with the most decimals that it can have.
pub type Kind = amount(Places) | question

// What's plain about a value, for any figures that the inputs allow.
pub type Sign = above_zero | zero_or_more | unknown

// What an item's labels start with, such as "Child 2".
pub data Heading { word: Text, item: Item }

// The label of the value that has this name.
pub data Label { name: Text, heading: Heading?, quoted: Frozen<Quoted> }

pub fn Label.item(self) -> Item? { @heading?.item }

// The label as it's printed, given the line that each of its mentions stands for.
pub fn Label.text(self, mentioned: [Size]) -> Text {
  require mentioned.size == @quoted.mentions.size

  var text = "", done = 0
  if @heading is some(heading) { text.add("{heading.word} {heading.item.number}: ") }
  for index, mention in @quoted.mentions {
    text.add("{@quoted.words[done..mention.start]}{mentioned[index] + 1}")
    done = mention.end
  }

  text + @quoted.words[done..]
}

pub data Node {
  step: Step,
  kind: Kind,
  sign: Sign,
  risk: Risk?,
  is_per_item: Bool,  // whether it uses an item's figures, other than through a sum
  label: Frozen<Label>?,
}

// Only inputs, fixed numbers and their sums have a known sign.
pub fn sign_after(inputs: [Input], nodes: [Node], content: Step) -> Sign {
  match content.operation {
    :input(index) if inputs.get(index)?.entry is some(:amount(range)) => sign_from(range.low)
    :repeat | :add => {
      if content.operands.any(part => sign_of(nodes, part) is :unknown) { return :unknown }
      is_above_zero = content.operands.any(part => sign_of(nodes, part) is :above_zero)
      if is_above_zero { :above_zero } else { :zero_or_more }
    }
    else => :unknown
  }
}

fn sign_of(nodes: [Node], operand: Operand) -> Sign {
  match operand {
    :fixed(value) => sign_from(value)
    :earlier(node) => nodes.get(node)?.sign else :unknown
  }
}

fn sign_from(least: Number) -> Sign {
  if least > 0 { :above_zero } else if least == 0 { :zero_or_more } else { :unknown }
}

// How an item starts: it asks whether the taxpayer has it, unless all do, and then for its inputs.
pub data Opening { question: Size?, input_nodes: List<Size> }

// `amounts` has one for each item, and `totals[n]` adds up the first n of them. The last total is
// a node that's made for this sum. `node` picks a total by the answers to the group's questions.
pub data Sum { amounts: List<Operand>, totals: List<Operand>, node: Size }

// There's a sum for each amount that the group names, whether or not the results use it.
pub data Group { items: List<Opening>, sums: List<Sum> }

// The first nodes are the inputs outside groups, in order. `results` are positions in `nodes`.
pub data Formula {
  title: Text,
  language: Language,
  inputs: List<Input>,
  nodes: List<Node>,
  groups: List<Group>,
  results: List<Size>,
}
  where every at, node in nodes {
    every operand in node.step.operands {
      if operand is :earlier(source) { source < at } else { true }
    }
  },
    every node in nodes { node.sign == sign_after(inputs, nodes, node.step) }

// What the formula means: a node's exact value for one taxpayer's figures.
pub spec fn Formula.value(self, node: Int, figures: [Number]) -> Int {
  opaque

  @first_values(node + 1, figures).get(node) else 0
}

// The values of this many nodes, each worked out from those before it.
spec fn Formula.first_values(self, count: Int, figures: [Number]) -> [Int] {
  claim result.size == if 0 <= count <= @nodes.size { count } else { 0 }

  if not 0 < count <= @nodes.size { return [] }
  before = @first_values(count - 1, figures)
  content = @nodes[count - 1].step
  values = content.operands.map(operand => match operand {
    :fixed(value) => value
    :earlier(source) => before.get(source) else 0
  })

  before + [step.outcome(content.operation, values, figures)]
}

proof fn values_are_kept(formula: Formula, count: Int, figures: [Number]) {
  require 0 <= count <= formula.nodes.size
  claim every node in 0..count {
    formula.first_values(count, figures)[node] == formula.value(node, figures)
  }

  if count > 0 { values_are_kept(formula, count - 1, figures) }
}

pub spec fn Formula.value_of(self, operand: Operand, figures: [Number]) -> Int {
  match operand {
    :fixed(value) => value
    :earlier(node) => @value(node, figures)
  }
}

// The value of any step on the formula's nodes.
pub spec fn Formula.outcome(
  self,
  operation: Operation,
  operands: [Operand],
  figures: [Number],
) -> Int {
  step.outcome(operation, operands.map(operand => @value_of(operand, figures)), figures)
}

pub proof fn value_is_outcome(formula: Formula, node: Size, figures: [Number]) {
  require node < formula.nodes.size
  claim formula.value(node, figures) == formula.outcome(
    formula.nodes[node].step.operation,
    formula.nodes[node].step.operands,
    figures,
  )

  values_are_kept(formula, node, figures)
}

// Whether dividing by this needs a warning. It's true if in doubt.
pub fn can_be_zero(nodes: [Node], operand: Operand) -> Bool {
  claim every formula: Formula, figures: List<Number> {
    if not result and formula.nodes == nodes and allows_all(formula.inputs, figures) {
      formula.value_of(operand, figures) != 0
    }
  } by {
    signs_are_right(formula, formula.nodes.size, figures)
  }

  sign_of(nodes, operand) is not :above_zero
}

spec fn has_sign(value: Int, sign: Sign) -> Bool {
  match sign {
    :above_zero => value > 0
    :zero_or_more => value >= 0
    :unknown => true
  }
}

proof fn signs_are_right(formula: Formula, count: Int, figures: [Number]) {
  require 0 <= count <= formula.nodes.size, allows_all(formula.inputs, figures)
  claim every node in 0..count {
    has_sign(formula.value(node, figures), formula.nodes[node].sign)
  }

  if count > 0 {
    signs_are_right(formula, count - 1, figures)
    value_is_outcome(formula, count - 1, figures)
  }
}

// What the reader is known to have answered to the question at a node.
pub data Fact { question: Size, is_yes: Bool }

pub spec fn Formula.agrees(self, facts: [Fact], figures: [Number]) -> Bool {
  opaque

  every fact in facts { fact.is_yes == (@value(fact.question, figures) != step.no) }
}

// If the node is a choice that the facts decide, returns the value that it takes.
pub fn Formula.decided(self, node: Size, facts: [Fact]) -> Operand? {
  claim every figures: List<Number> {
    if result is some(taken) and @agrees(facts, figures) {
      @value_of(taken, figures) == @value(node, figures)
    }
  }

  Step { operation: :choose, operands: [:earlier(question), if_yes, if_no] } =
    @nodes[node].step else return none
  prove every figures: List<Number> {
    @value(node, figures) == @outcome(:choose, @nodes[node].step.operands, figures)
  } by {
    value_is_outcome(self, node, figures)
  }

  fact = try facts.first_where(known => known.question == question)
  if fact.is_yes { if_yes } else { if_no }
}

// Whether this answer plainly shows that the amount isn't zero. It's false if in doubt.
pub fn rules_out_zero(question: Step, is_yes: Bool, amount: Operand) -> Bool {
  claim every formula: Formula, figures: List<Number> {
    if result
        and is_yes == (formula.outcome(question.operation, question.operands, figures) != step.no) {
      formula.value_of(amount, figures) != 0
    }
  }

  :compare(comparison) = question.operation else return false
  answer_at_zero = match question.operands {
    [left, :fixed(right)] if left == amount => step.compare(0, comparison, right)
    [:fixed(left), right] if right == amount => step.compare(left, comparison, 0)
    else => return false
  }

  answer_at_zero != is_yes
}

// Whether a - b plainly can't be below zero, for a reader who has answered so. It's false if in
// doubt.
pub fn Formula.is_at_least(self, a: Operand, b: Operand, facts: [Fact]) -> Bool {
  claim every figures: List<Number> {
    if result and @agrees(facts, figures) { @value_of(a, figures) >= @value_of(b, figures) }
  }

  @is_picked_from(a, :largest, b)
    or @is_picked_from(b, :smallest, a)
    or facts.any(fact => @shows_at_least(fact, a, b))
}

fn Formula.is_picked_from(self, picked: Operand, operation: Operation, other: Operand) -> Bool {
  claim every figures: List<Number> {
    spec margin = @value_of(picked, figures) - @value_of(other, figures)
    not result
      or ((operation != :largest or margin >= 0) and (operation != :smallest or margin <= 0))
  }

  :earlier(node) = picked else return false
  content = @nodes[node].step
  prove every figures: List<Number> {
    @value(node, figures) == @outcome(content.operation, content.operands, figures)
  } by {
    value_is_outcome(self, node, figures)
  }

  content.operation == operation and content.operands.has(other)
}

fn Formula.shows_at_least(self, fact: Fact, a: Operand, b: Operand) -> Bool {
  claim every figures: List<Number> {
    if result and fact.is_yes == (@value(fact.question, figures) != step.no) {
      @value_of(a, figures) >= @value_of(b, figures)
    }
  }

  content = @nodes[fact.question].step
  prove every figures: List<Number> {
    @value(fact.question, figures) == @outcome(content.operation, content.operands, figures)
  } by {
    value_is_outcome(self, fact.question, figures)
  }

  :compare(comparison) = content.operation else return false
  if comparison is :equal | :unequal { return false }
  is_left_higher = fact.is_yes == (comparison is :more | :at_least)
  (higher, lower) = if is_left_higher { (0, 1) } else { (1, 0) }
  content.operands[higher] == a and content.operands[lower] == b
}
