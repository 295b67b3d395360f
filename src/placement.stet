// Decides which steps go ahead of a condition, and which go inside a branch that may be skipped.
//
// A step that only one branch needs stays in it. One that's needed in several places goes ahead of
// them all, so that it's worked out once and is never on a skipped line. The exception is a step
// that may divide by zero, and that some readers don't need: its condition may be what protects it,
// so each branch repeats it. A group that some readers skip altogether counts as one branch.
import ./formula { Formula, Group }
import ./risk { Risk, risk_of }
import ./step { Branch, positions }

// Where a node is needed from.
type Need = here | in_branch(choice: Size, branch: Branch) | in_group(Size) | in_several

// Returns the nodes to write now, in order, on the way to `goals`. A node is written if it's
// already on a line that can be used.
pub fn nodes_to_write(formula: Formula, goals: [Size], is_written: fn(Size) -> Bool) -> List<Size> {
  place(formula, Map.of(goals, goal => (goal, Need.here)), is_written)
}

// The nodes that every reader works out. A group that uses one has it written first.
pub fn outside_groups(formula: Formula, groups: [Group]) -> Set<Size> {
  if groups.is_empty() { return Set() }
  var needs = Map.of(formula.results, goal => (goal, Need.here)), sums = Set<Size>()
  for index, group in groups {
    for sum in group.sums {
      sums.add(sum.node)
      for done, amount in sum.amounts {
        :earlier(node) = amount else continue
        need: Need = if group.items[done].question is none { :here } else { :in_group(index) }
        needs[node] = merge(needs.get(node) else need, need)
      }
    }
  }

  // A sum counts as written, since its group writes it.
  Set.of(without_item_work(formula, place(formula, needs, node => sums.has(node))))
}

// Which of the nodes that go `outside` groups have to be written ahead of this one, in order.
pub fn ahead_of_group(
  formula: Formula,
  group: Group,
  outside: Set<Size>,
  is_written: fn(Size) -> Bool,
) -> List<Size> {
  reach(formula, amounts_of(group), is_written).keys().filter(node => outside.has(node)).sorted()
}

// The work that can be done once for all of a group's items, in order.
pub fn for_all_items(formula: Formula, group: Group, is_written: fn(Size) -> Bool) -> List<Size> {
  without_item_work(formula, nodes_to_write(formula, amounts_of(group), is_written))
}

fn amounts_of(group: Group) -> List<Size> { group.sums.flat_map(sum => positions(sum.amounts)) }

fn without_item_work(formula: Formula, nodes: [Size]) -> List<Size> {
  nodes.filter(node => not formula.nodes[node].is_per_item)
}

// Starts from where some nodes are needed, and returns all those that are needed here, in order.
fn place(
  formula: Formula,
  take needs: Map<Size, Need>,
  is_written: fn(Size) -> Bool,
) -> List<Size> {
  goals = needs.keys().filter(node => needs[node] is :here)
  open = reach(formula, needs.keys(), is_written).keys().sorted()
  risky = risky_nodes(formula, goals, open)

  // A node comes after all that it uses, so going backward meets its users first.
  for _, node in reverse open {
    if needs[node] is :in_several and not risky.has(node) { needs[node] = :here }
    step = formula.nodes[node].step
    for position, operand in step.operands {
      :earlier(source) = operand else continue
      need: Need = match (needs[node], step.branch_at(position)) {
        (:here, some(branch)) => :in_branch(node, branch)
        (same, _) => same
      }

      needs[source] = merge(needs.get(source) else need, need)
    }
  }

  open.filter(node => needs[node] is :here)
}

fn merge(a: Need, b: Need) -> Need {
  if a is :here or b is :here { :here } else if a == b { a } else { :in_several }
}

// Which of the `open` nodes could stop a reader who had no need of them.
//
// `Node.risk` won't do, since it counts every division that a node depends on. One that's already
// written is behind the reader, and one that's certain to be needed would stop them anyway.
fn risky_nodes(formula: Formula, goals: [Size], open: [Size]) -> Set<Size> {
  // Finding the certain nodes is the slow part, so it's only done for those where it matters.
  doubtful = risky_among(formula, open)
  certain = certain_nodes(formula, goals, doubtful)

  // A node that only had a certain one's risk is safe too, so the rest are gone through again.
  Set.of(risky_among(formula, doubtful.filter(node => not certain.has(node))))
}

// Which of these nodes, in order, may divide by zero, if every other node is taken as safe.
fn risky_among(formula: Formula, nodes: [Size]) -> List<Size> {
  var risks = Map<Size, Risk>()
  for node in nodes {
    if risk_of(formula.nodes, formula.nodes[node].step, source => risks.get(source)) is some(risk) {
      risks[node] = risk
    }
  }

  risks.keys()
}

// Which of these nodes, in order, the goals need whichever way each choice goes.
fn certain_nodes(formula: Formula, goals: [Size], nodes: [Size]) -> Set<Size> {
  // For each node, the places where a reader is sure to need it. Only a choice's are needed again.
  var places = Map.of(nodes, node => (node, Set<Need>())), certain = Set<Size>()
  for _, node in reverse nodes {
    found = with_whole_choices(replace(edit places[node], Set()), places)
    if goals.has(node) or found.has(:here) { certain.add(node) }
    sure = if certain.has(node) { Set.of([Need.here]) } else { found }

    step = formula.nodes[node].step
    for position, operand in step.operands {
      :earlier(source) = operand else continue
      edit below = places.get(source) else continue
      if step.branch_at(position) is some(branch) {
        below.add(:in_branch(node, branch))
      } else {
        below.add_all(sure)
      }
    }

    if step.operation is :choose { places[node] = sure }
  }

  certain
}

// What both branches of a choice need is needed wherever that choice is.
fn with_whole_choices(found: Set<Need>, places: Map<Size, Set<Need>>) -> Set<Need> {
  var all = Set<Need>(), waiting = found.keys()
  while waiting.pop() is some(place) {
    if not all.add(place) { continue }
    :in_branch(choice, _) = place else continue
    if all.has(:in_branch(choice, :if_yes)) and all.has(:in_branch(choice, :if_no)) {
      waiting.append(places[choice].keys())
    }
  }

  all
}

// The unwritten nodes that the goals depend on, and the unwritten goals themselves.
fn reach(formula: Formula, goals: [Size], is_written: fn(Size) -> Bool) -> Set<Size> {
  var found = Set<Size>(), waiting = copy goals
  while waiting.pop() is some(node) {
    if is_written(node) or found.has(node) { continue }
    found.add(node)
    for operand in formula.nodes[node].step.operands {
      if operand is :earlier(source) { waiting.push(source) }
    }
  }

  found
}

// The formula's groups, with just the sums that its results use.
pub fn groups_to_write(formula: Formula) -> List<Group> {
  if formula.groups.is_empty() { return [] }
  used = reach(formula, formula.results, _ => false)
  formula.groups.map(group => Group { ..group, sums: group.sums.filter(sum => used.has(sum.node)) })
}

// The questions that only one choice asks. Each can wait until just before that choice's branches,
// unless it has branches of its own.
pub fn late_questions(formula: Formula) -> Set<Size> {
  var uses = Map<Size, Int>(), asked = Set<Size>()
  for node in reach(formula, formula.results, _ => false) {
    step = formula.nodes[node].step
    for operand in step.operands {
      if operand is :earlier(source) { uses.increment(source) }
    }

    if step.question() is some(question) { asked.add(question) }
  }

  asked.retain(node => uses[node] == 1 and formula.nodes[node].label is none)
  asked.retain(node => formula.nodes[node].step.operation is not :choose)
  asked
}
