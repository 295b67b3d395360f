// Lays a formula's steps out as the lines of a sheet.
//
// A choice becomes a question and up to two runs of lines. Whichever way the reader goes, they put
// its value on the choice's last line, so later lines never have to look inside a branch. In
// the same way, a group ends with a line for each sum, which is filled in wherever the reader
// leaves it.
import ./formula { Fact, Formula, Group, Sum }
import ./line { Jump, Line }
import ./mention
import ./placement
import ./sheet { Sheet }
import ./step { Operand, Step }

// Branches that repeat a division can double in size at each level, so there has to be a limit.
const max_lines = 10_000

pub table TooBig | message: Str {
  too_long       | "the sheet would have more than 10,000 lines"
  too_deep       | "the conditions nest too deeply"
}

type Layout {
  formula: read Formula,
  late_questions: Set<Size>,
  lines: List<Line> = [],
  line_of: Map<Size, Size> = Map(),  // only the lines that the next line may use
  facts: List<Fact> = [],            // the answers that lead to the next line
}

// A choice that's being written, and the lines whose jumps will carry a value to its last line.
type Choice { node: Size, carriers: List<Size> = [] }

pub fn lower(formula: Formula) -> Sheet {
  claim if succeeds { result.formula == formula }

  var layout = Layout { formula, late_questions: placement.late_questions(formula) }
  layout.write_sheet() catch TooDeep(_) { fail TooBig.too_deep }
  mention.find_lines(formula, edit layout.lines)

  results = formula.results.map(node => layout.line_of[node])
  Sheet.checked(formula, layout.lines, results) else panic("the lines don't match the formula")
}

fn Layout.write_sheet(edit self) {
  for node in 0..@formula.inputs.count(input => input.item is none) { @write(node) }

  groups = placement.groups_to_write(@formula)
  outside = placement.outside_groups(@formula, groups)
  for group in groups {
    @write_all(placement.ahead_of_group(@formula, group, outside, node => @line_of.has(node)))
    @write_group(group)
  }

  @write_all(@nodes_to_write(@formula.results))
}

// Whoever comes to an item has done all those before it, and so can use their lines.
fn Layout.write_group(edit self, group: Group) {
  var exits = List<Size>()
  for done, item in group.items {
    if item.question is some(question) {
      @write(question)
      entries = group.sums.map(sum => @on_sheet(sum.totals[done]))
      @lines[@lines.size - 1].jump = Jump { when: false, entries, to: 0 }
      exits.push(@lines.size - 1)
      @facts.push(Fact { question, is_yes: true })
    }

    if done == 0 {
      @write_all(placement.for_all_items(@formula, group, node => @line_of.has(node)))
    }

    @write_all(item.input_nodes)
    amounts = step.positions(group.sums.map(sum => sum.amounts[done]))
    @write_all(@nodes_to_write(amounts))

    // The first item needs no additions, and the last one's are the sums.
    if 0 < done < group.items.size - 1 {
      @write_all(step.positions(group.sums.map(sum => sum.totals[done + 1])))
    }
  }

  first_sum = @lines.size
  for sum in group.sums { @write_last_total(sum) }
  for exit in exits { @aim(exit, first_sum) }

  @facts.clear()
  if exits.first() is some(start) { @forget_lines_from(start) }
  for offset, sum in group.sums { @line_of[sum.node] = first_sum + offset }
}

fn Layout.write_last_total(edit self, sum: Sum) {
  some(:earlier(total)) = sum.totals.last() else panic("a sum's last total is a node")
  @push(@formula.nodes[total].step, sum.node)
  edit last = @lines[@lines.size - 1]
  last.label = @formula.nodes[sum.node].label
  last.filled_if = []
}

fn Layout.nodes_to_write(self, goals: [Size]) -> List<Size> {
  placement.nodes_to_write(@formula, goals, node => @line_of.has(node))
}

fn Layout.write_all(edit self, nodes: [Size]) {
  for node in nodes {
    if not @late_questions.has(node) { @write(node) }
  }
}

// Gives the node a line that later ones can use.
fn Layout.write(edit self, node: Size) {
  var choice = Choice { node }
  @write_step(node, edit choice, is_last: true)

  last = @lines.size - 1
  @lines[last].label = @formula.nodes[node].label
  @lines[last].filled_if = @facts
  for carrier in choice.carriers { @aim(carrier, last) }
  @line_of[node] = last
}

// Writes the step of a node that gives the choice its value. All that it's sure to use is written.
fn Layout.write_step(edit self, node: Size, edit choice: Choice, is_last: Bool) {
  content = @formula.nodes[node].step
  if content is Step { operation: :choose, operands: [:earlier(question), if_yes, if_no] } {
    if not @line_of.has(question) { @write(question) }
    if @formula.decided(node, @facts) is some(value) {
      return @write_branch(value, edit choice, is_last)
    }

    if not (@is_ready(if_yes) and @is_ready(if_no)) {
      return @fork(question, if_yes, if_no, edit choice, is_last)
    }
  }

  @push(content, if is_last { choice.node } else { node })
  if not is_last { @carry_last_line(edit choice) }
}

fn Layout.fork(
  edit self,
  question: Size,
  if_yes: Operand,
  if_no: Operand,
  edit choice: Choice,
  is_last: Bool,
) {
  // A question that's itself a choice is asked again, since jumps may lead past its last line.
  if @line_of[question] != @lines.size - 1
      or @lines[@lines.size - 1].jump is not none
      or @formula.nodes[question].step.operation is :choose {
    @push(Step { operation: :repeat, operands: [:earlier(question)] }, question)
  }

  asked = @lines.size - 1
  yes = Fact { question, is_yes: true }
  no = Fact { question, is_yes: false }

  // A branch whose value is at hand needs no lines: the question itself says what to enter.
  for (short, short_value, long, long_value) in [
    (no, if_no, yes, if_yes),
    (yes, if_yes, no, if_no),
  ] {
    @facts.push(short)
    value = @settle(short_value)
    _ = @facts.pop()
    if not @is_ready(value) { continue }
    @lines[asked].jump = Jump { when: short.is_yes, entries: [@on_sheet(value)], to: 0 }
    choice.carriers.push(asked)
    return @write_branch_if(long, long_value, edit choice, is_last)
  }

  @lines[asked].jump = Jump { when: false, entries: [], to: 0 }
  @write_branch_if(yes, if_yes, edit choice, is_last: false)
  @aim(asked, @lines.size)
  @write_branch_if(no, if_no, edit choice, is_last)
}

fn Layout.write_branch_if(
  edit self,
  fact: Fact,
  value: Operand,
  edit choice: Choice,
  is_last: Bool,
) {
  start = @lines.size
  @facts.push(fact)
  @write_branch(value, edit choice, is_last)
  _ = @facts.pop()
  @forget_lines_from(start)
}

// These lines may be skipped, so nothing after them can use them.
fn Layout.forget_lines_from(edit self, start: Size) {
  for line in @lines[start..] {
    if @line_of.get(line.node) is some(at) and at >= start { _ = @line_of.swap_remove(line.node) }
  }
}

fn Layout.write_branch(edit self, written: Operand, edit choice: Choice, is_last: Bool) {
  max_depth 250

  value = @settle(written)
  if value is :earlier(node) and not @is_ready(value) {
    nodes = @nodes_to_write([node])
    @write_all(nodes[..nodes.size - 1])
    if @formula.nodes[node].label is none { return @write_step(node, edit choice, is_last) }

    // A value with a label gets a line of its own. Jumps may lead past a choice's last line, so
    // that one can't be trusted to carry the value on.
    @write(node)
    if not is_last and @formula.nodes[node].step.operation is not :choose {
      return @carry_last_line(edit choice)
    }
  }

  @push(Step { operation: :repeat, operands: [value] }, choice.node)
  if not is_last { @carry_last_line(edit choice) }
}

fn Layout.carry_last_line(edit self, edit choice: Choice) {
  last = @lines.size - 1
  @lines[last].jump = Jump { when: none, entries: [:earlier(last)], to: 0 }
  choice.carriers.push(last)
}

// A jump is written before its target is known.
fn Layout.aim(edit self, from: Size, to: Size) {
  edit jump = @lines[from].jump else panic("only a line with a jump is aimed")
  jump.to = to
}

fn Layout.push(edit self, step: Step, node: Size) {
  if @lines.size == max_lines { fail TooBig.too_long }
  operands = step.operands.map(operand => @on_sheet(operand))
  @lines.push(Line {
    step: Step { operation: step.operation, operands },
    node,
    reached_if: @facts,
    filled_if: @facts,
  })
}

fn Layout.on_sheet(self, value: Operand) -> Operand {
  if value is :earlier(node) { :earlier(@line_of[node]) } else { value }
}

fn Layout.is_ready(self, value: Operand) -> Bool {
  if value is :earlier(node) { @line_of.has(node) } else { true }
}

// Looks through the choices that the facts decide, so that a branch never asks its question
// again.
fn Layout.settle(self, value: Operand) -> Operand {
  var settled = value
  while settled is :earlier(node)
      and not @line_of.has(node)
      and @formula.nodes[node].label is none {
    settled = @formula.decided(node, @facts) else break
  }

  settled
}
