// Checks a sheet's lines against its formula, for all figures at once. The layout can then be as
// clever as it likes, since nothing that it gets wrong will be printed.
import ./formula { Fact, Formula, allows_all, is_asked, value_is_outcome }
import ./line { Jump, Line }
import ./number { Number }
import ./step { Operand, Step }

// A reader who arrives at this line with the earlier ones right finds what it needs, gets the
// formula's value, and is sent to the right place.
pub spec fn line_works(formula: Formula, lines: [Line], at: Int, figures: [Number]) -> Bool {
  if not 0 <= at < lines.size or not formula.agrees(lines[at].reached_if, figures) { return true }
  line = lines[at]
  answer = formula.value(line.node, figures)
  operands = line.step.operands
  formula.agrees(line.filled_if, figures)
    and (every operand in operands { is_filled(formula, lines, operand, at, figures) })
    and formula.outcome(
      line.step.operation,
      operands.map(operand => source(lines, operand)),
      figures,
    ) == answer
    and if line.jump is some(jump) and jump.is_taken(answer != step.no) {
      jump_works(formula, lines, at, jump, figures)
    } else {
      may_reach(formula, lines, at + 1, figures)
    }
}

pub spec fn jump_works(
  formula: Formula,
  lines: [Line],
  at: Int,
  jump: Jump,
  figures: [Number],
) -> Bool {
  0 <= at < jump.to < lines.size
    and (every skipped in at + 1..jump.to { not formula.agrees(lines[skipped].filled_if, figures) })
    and jump.to + jump.entries.size <= lines.size
    and (every offset, entry in jump.entries {
      is_filled(formula, lines, entry, at + 1, figures)
        and formula.agrees(lines[jump.to + offset].filled_if, figures)
        and formula.value_of(source(lines, entry), figures)
          == formula.value(lines[jump.to + offset].node, figures)
    })
    and may_reach(formula, lines, jump.to + jump.entries.size, figures)
}

pub spec fn is_filled(
  formula: Formula,
  lines: [Line],
  operand: Operand,
  before: Int,
  figures: [Number],
) -> Bool {
  :earlier(at) = operand else return true
  at < before and at < lines.size and formula.agrees(lines[at].filled_if, figures)
}

pub spec fn may_reach(formula: Formula, lines: [Line], at: Int, figures: [Number]) -> Bool {
  not 0 <= at < lines.size or formula.agrees(lines[at].reached_if, figures)
}

// An operand of the sheet, as an operand of the formula.
pub spec fn source(lines: [Line], operand: Operand) -> Operand {
  if operand is :earlier(at) and at < lines.size { :earlier(lines[at].node) } else { operand }
}

pub fn check_line(formula: Formula, lines: [Line], at: Size) -> Bool {
  require at < lines.size
  claim if result {
    every figures: List<Number> { line_works(formula, lines, at, figures) }
  }

  line = lines[at]
  facts = line.reached_if
  if not follows_from(line.filled_if, facts) { return false }
  if not line.step.operands.all(operand => can_use(lines, operand, at, facts)) { return false }
  operands = line.step.operands.map(operand => in_formula(lines, operand))
  if not gives(formula, Step { operation: line.step.operation, operands }, line.node, facts) {
    return false
  }

  jump = line.jump else return can_reach(lines, at + 1, facts)
  is_yes = jump.when else return check_jump(formula, lines, at, jump, facts)
  check_jump(formula, lines, at, jump, facts + [Fact { question: line.node, is_yes }])
    and can_reach(lines, at + 1, facts + [Fact { question: line.node, is_yes: not is_yes }])
}

fn check_jump(formula: Formula, lines: [Line], at: Size, jump: Jump, facts: [Fact]) -> Bool {
  claim every figures: List<Number> {
    if result and formula.agrees(facts, figures) { jump_works(formula, lines, at, jump, figures) }
  }

  if not at < jump.to < lines.size { return false }
  if not (every skipped in at + 1..jump.to { contradicts(lines[skipped].filled_if, facts) }) {
    return false
  }

  next = jump.to + jump.entries.size
  if next > lines.size { return false }
  for offset, entry in jump.entries {
    if not can_use(lines, entry, at + 1, facts) { return false }
    if not follows_from(lines[jump.to + offset].filled_if, facts) { return false }
    carried = Step { operation: :repeat, operands: [in_formula(lines, entry)] }
    if not gives(formula, carried, lines[jump.to + offset].node, facts) { return false }
  }

  can_reach(lines, next, facts)
}

// Whether a step on the formula's nodes has this node's value, for a reader who has answered so.
fn gives(formula: Formula, found: Step, node: Size, facts: [Fact]) -> Bool {
  claim every figures: List<Number> {
    if result and formula.agrees(facts, figures) {
      formula.outcome(found.operation, found.operands, figures) == formula.value(node, figures)
    }
  }

  var wanted: Operand = :earlier(node)
  loop {
    invariant every figures: List<Number> {
      if formula.agrees(facts, figures) {
        formula.value_of(wanted, figures) == formula.value(node, figures)
      }
    }

    if found.operation is :repeat and found.operands[0] == wanted { return true }
    :earlier(at) = wanted else return false
    if formula.nodes[at].step == found {
      prove every figures: List<Number> {
        formula.value(at, figures) == formula.outcome(found.operation, found.operands, figures)
      } by {
        value_is_outcome(formula, at, figures)
      }

      return true
    }

    wanted = formula.decided(at, facts) else return false
  }
}

fn can_use(lines: [Line], operand: Operand, before: Int, facts: [Fact]) -> Bool {
  :earlier(at) = operand else return true
  at < before and at < lines.size and follows_from(lines[at].filled_if, facts)
}

fn can_reach(lines: [Line], at: Size, facts: [Fact]) -> Bool {
  at >= lines.size or follows_from(lines[at].reached_if, facts)
}

// Facts are listed from the outermost condition inward, so two lists are compared side by side.
fn follows_from(needed: [Fact], known: [Fact]) -> Bool {
  claim every formula: Formula, figures: List<Number> {
    if result and formula.agrees(known, figures) { formula.agrees(needed, figures) }
  }

  needed.size <= known.size and every depth in 0..needed.size { needed[depth] == known[depth] }
}

// Whether anyone who has answered as `known` says has also answered as `needed` does. They may have
// been asked in another order, or by another group with the same count.
pub fn has_answered(formula: Formula, needed: [Fact], known: [Fact]) -> Bool {
  claim every figures: List<Number> {
    if result and formula.agrees(known, figures) { formula.agrees(needed, figures) }
  }

  follows_from(needed, known)
    or needed.all(fact => known.any(other => is_same_answer(formula, fact, other)))
}

fn is_same_answer(formula: Formula, a: Fact, b: Fact) -> Bool {
  claim every figures: List<Number> {
    if result {
      a.is_yes == b.is_yes
        and formula.value(a.question, figures) == formula.value(b.question, figures)
    }
  }

  is_same_question = formula.nodes[a.question].step == formula.nodes[b.question].step
  prove every figures: List<Number> {
    if is_same_question {
      formula.value(a.question, figures) == formula.value(b.question, figures)
    }
  } by {
    value_is_outcome(formula, a.question, figures)
  }

  a.is_yes == b.is_yes and is_same_question
}

fn contradicts(a: [Fact], b: [Fact]) -> Bool {
  claim every formula: Formula, figures: List<Number> {
    not (result and formula.agrees(a, figures) and formula.agrees(b, figures))
  }

  any depth in 0..min(a.size, b.size) {
    a[depth].question == b[depth].question and a[depth].is_yes != b[depth].is_yes
  }
}

pub fn in_formula(lines: [Line], operand: Operand) -> Operand {
  claim result == source(lines, operand)

  if operand is :earlier(at) { :earlier(lines[at].node) } else { operand }
}

// Nobody who comes to this line is asked for a figure of an item that they don't have.
pub spec fn asks_for_own_figure(formula: Formula, line: Line, figures: [Number]) -> Bool {
  opaque

  :input(index) = line.step.operation else return true
  if not allows_all(formula.inputs, figures) or not formula.agrees(line.reached_if, figures) {
    return true
  }

  index < formula.inputs.size and is_asked(formula.inputs[index], figures)
}

pub fn check_input(formula: Formula, line: Line) -> Bool {
  claim every figures: List<Number> {
    if result { asks_for_own_figure(formula, line, figures) }
  }

  :input(index) = line.step.operation else return true
  item = formula.inputs[index].item else return true
  :amount(range) = formula.inputs[item.count].entry else return false
  if range.places != 0 or formula.nodes[item.count].step.operation != :input(item.count) {
    return false
  }

  before: Number = (item.number - 1) * number.one
  range.low > before or line.reached_if.any(fact => shows_more(formula, fact, item.count, before))
}

// Whether this answer says that the node's value is more than the limit.
fn shows_more(formula: Formula, fact: Fact, node: Size, limit: Number) -> Bool {
  claim every figures: List<Number> {
    if result and fact.is_yes == (formula.value(fact.question, figures) != step.no) {
      formula.value(node, figures) > limit
    }
  }

  asked = formula.nodes[fact.question].step
  prove every figures: List<Number> {
    formula.value(fact.question, figures)
      == formula.outcome(asked.operation, asked.operands, figures)
  } by {
    value_is_outcome(formula, fact.question, figures)
  }

  fact.is_yes
    and asked == Step { operation: :compare(:more), operands: [:earlier(node), :fixed(limit)] }
}

// Each of the line's mentions stands for a line that has the label of that name. If that label is
// an item's, it's the same item's.
pub spec fn mentions_own_lines(lines: [Line], line: Line) -> Bool {
  opaque

  label = line.label else return line.mentioned.is_empty()
  line.mentioned.size == label.quoted.mentions.size and every index, target in line.mentioned {
    target < lines.size
      and lines[target].label is some(found)
      and found.name == label.quoted.mentions[index].name
      and if found.item() is some(item) { label.item() == item } else { true }
  }
}

// The line mentions no later one, and none that's skipped by a reader who fills it in.
pub spec fn mentions_filled_lines(
  formula: Formula,
  lines: [Line],
  at: Size,
  figures: [Number],
) -> Bool {
  opaque

  at < lines.size and every target in lines[at].mentioned {
    target <= at
      and if formula.agrees(lines[at].filled_if, figures) {
        formula.agrees(lines[target].filled_if, figures)
      } else {
        true
      }
  }
}

pub fn check_mentions(formula: Formula, lines: [Line], at: Size) -> Bool {
  require at < lines.size
  claim if result { mentions_own_lines(lines, lines[at]) }
  claim every figures: List<Number> {
    if result { mentions_filled_lines(formula, lines, at, figures) }
  }

  line = lines[at]
  label = line.label else return line.mentioned.is_empty()
  if line.mentioned.size != label.quoted.mentions.size { return false }
  for index, target in line.mentioned {
    if target > at { return false }
    found = lines[target].label else return false
    if found.name != label.quoted.mentions[index].name { return false }
    if found.item() is not none and found.item() != label.item() { return false }
    if not has_answered(formula, lines[target].filled_if, line.filled_if) { return false }
  }

  true
}
