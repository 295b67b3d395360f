// Decides which steps go ahead of a condition, and which go inside a branch that may be skipped.
//
// A step that only one branch needs stays in it. One that's needed in several places goes ahead of
// them all, so that it's worked out once and is never on a skipped line. The exception is a step
// that may divide by zero: its condition may be what protects it, so each branch repeats it.
import ./formula { Formula }

// Where a node is needed from.
type Need = here | in_branch(choice: Size, position: Size) | in_several

// Returns the nodes to write now, in order, on the way to `goals`. `line_of` has the nodes that are
// already on a line that can be used.
pub fn nodes_to_write(formula: Formula, goals: [Size], line_of: Map<Size, Size>) -> List<Size> {
  open = reach(formula, goals, line_of, enters_branches: true).keys().sorted()
  certain = reach(formula, goals, line_of, enters_branches: false)

  var risky = Set<Size>()
  for node in open {
    step = formula.nodes[node].step
    may_stop = (step.operation is :divide(_) and formula.can_be_zero(step.operands[1]))
      or step.operands.any(operand => operand is :earlier(source) and risky.has(source))
    if may_stop and not certain.has(node) { risky.add(node) }
  }

  // A node comes after all that it uses, so going backward meets its users first.
  var needs = Map.of(goals, goal => (goal, Need.here))
  for _, node in reverse open {
    if needs[node] is :in_several and not risky.has(node) { needs[node] = :here }
    step = formula.nodes[node].step
    for position, operand in step.operands {
      :earlier(source) = operand else continue
      opens_branch = needs[node] is :here and step.operation is :choose and position > 0
      need: Need = if opens_branch { :in_branch(node, position) } else { needs[node] }
      needs[source] = merge(needs.get(source) else need, need)
    }
  }

  open.filter(node => needs[node] is :here)
}

fn merge(a: Need, b: Need) -> Need {
  if a is :here or b is :here { :here } else if a == b { a } else { :in_several }
}

// The unwritten nodes that the goals depend on, and the unwritten goals themselves.
fn reach(
  formula: Formula,
  goals: [Size],
  line_of: Map<Size, Size>,
  enters_branches: Bool,
) -> Set<Size> {
  var found = Set<Size>(), waiting = copy goals
  while waiting.pop() is some(node) {
    if line_of.has(node) or found.has(node) { continue }
    found.add(node)
    step = formula.nodes[node].step
    for position, operand in step.operands {
      if step.operation is :choose and position > 0 and not enters_branches { break }
      if operand is :earlier(source) { waiting.push(source) }
    }
  }

  found
}

// The questions that only one choice asks. Each can wait until just before that choice's branches.
pub fn late_questions(formula: Formula) -> Set<Size> {
  var uses = Map<Size, Int>(), asked = Set<Size>()
  for node in reach(formula, formula.results, Map(), enters_branches: true) {
    step = formula.nodes[node].step
    for position, operand in step.operands {
      :earlier(source) = operand else continue
      uses.increment(source)
      if step.operation is :choose and position == 0 { asked.add(source) }
    }
  }

  asked.retain(node => uses[node] == 1 and formula.nodes[node].label is none)
  asked
}
