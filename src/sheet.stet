// A worksheet that's known to match its formula, and what happens when someone follows it.
import ./chart { Chart }
import ./check
import ./formula { Formula, allows_all, can_be_zero, is_asked }
import ./line { Line }
import ./number { Number }
import ./step { Operand, Stop }

// `results` has the line of each of the formula's results.
pub type Sheet {
  pub readonly formula: Formula,
  pub readonly lines: List<Line>,
  pub readonly results: List<Size>,
  pub readonly charts: List<Chart>,
}
  claim @lines.size > 0 and @lines[0].reached_if.is_empty()
  claim every at in 0..@lines.size {
    every figures: List<Number> { check.line_works(@formula, @lines, at, figures) }
  }
  claim every at in 0..@lines.size {
    every figures: List<Number> { check.asks_for_own_figure(@formula, @lines[at], figures) }
  }
  claim every at in 0..@lines.size { check.mentions_own_lines(@lines, @lines[at]) }
  claim every at in 0..@lines.size {
    every figures: List<Number> { check.mentions_filled_lines(@formula, @lines, at, figures) }
  }
  claim has_results(@formula, @lines, @results)

// Returns none unless the lines are right for every taxpayer.
pub fn Sheet.checked(
  take formula: Formula,
  take lines: List<Line>,
  take results: List<Size>,
) -> Sheet? {
  claim if result is some(sheet) { sheet.formula == old formula }

  if lines.is_empty() or not lines[0].reached_if.is_empty() { return none }
  if not has_results(formula, lines, results) { return none }
  for at in 0..lines.size {
    if not check.check_line(formula, lines, at) { return none }
    if not check.check_input(formula, lines[at]) { return none }
    if not check.check_mentions(formula, lines, at) { return none }
  }

  charts = charts_in(lines)
  Sheet { formula, lines, results, charts }
}

// Each result is on a line that everybody fills in.
fn has_results(formula: Formula, lines: [Line], results: [Size]) -> Bool {
  results.size == formula.results.size and every index, at in results {
    at < lines.size and lines[at].node == formula.results[index] and lines[at].filled_if.is_empty()
  }
}

// The charts that the lines use, in the order that they're first needed.
fn charts_in(lines: [Line]) -> List<Chart> {
  var charts = Set<Chart>()
  for line in lines {
    if line.step.operation is :look_up(chart, _) { charts.add(chart) }
  }

  charts.keys()
}

// Whether the line is a subtraction that tells the reader to write a minus sign if need be.
pub fn Sheet.warns_of_minus(self, at: Size) -> Bool {
  require at < @lines.size

  // Any other plain subtraction is never below zero, for anyone who comes to it.
  claim every figures: List<Number> {
    spec line = @lines[at]
    if not result
        and line.step.operation is :subtract
        and @formula.agrees(line.reached_if, figures) {
      @formula.value(line.node, figures) >= 0
    }
  }

  line = @lines[at]
  if line.step.operation is not :subtract { return false }
  a = check.in_formula(@lines, line.step.operands[0])
  b = check.in_formula(@lines, line.step.operands[1])
  not @formula.is_at_least(a, b, line.reached_if)
}

// Whether the line is a division that tells the reader to stop if its divisor is zero.
pub fn Sheet.warns_of_zero(self, at: Size) -> Bool {
  require at < @lines.size

  // Any other division never meets a zero, for any figures that the inputs allow.
  claim every figures: List<Number> {
    spec content = @lines[at].step
    if not result and content.operation is :divide(_) and allows_all(@formula.inputs, figures) {
      @formula.value_of(check.source(@lines, content.operands[1]), figures) != 0
    }
  }

  content = @lines[at].step
  if content.operation is not :divide(_) { return false }
  can_be_zero(@formula.nodes, check.in_formula(@lines, content.operands[1]))
}

// The line at which the reader can't go on.
pub data Stopped { line: Size, reason: Stop }

// A reader with these figures can come to that line, and it really has no answer for that reason.
pub spec fn Sheet.has_to_stop(self, stopped: Stopped, figures: [Number]) -> Bool {
  line = @lines.get(stopped.line) else return false
  @formula.agrees(line.reached_if, figures) and match stopped.reason {
    :too_large => step.has_too_many_digits(@formula.value(line.node, figures))
    :zero_divisor => line.step.operation is :divide(_)
      and @formula.value_of(check.source(@lines, line.step.operands[1]), figures) == 0
  }
}

// Follows the sheet as a person would, and returns what's written on each line. A skipped line has
// none.
pub fn Sheet.fill(self, figures: List<Number>) -> List<Number?> {
  require figures.size == @formula.inputs.size

  // Following the sheet gives each of the formula's results exactly.
  claim if succeeds {
    result.size == @lines.size and every index, node in @formula.results {
      result[@results[index]] is some(amount) and amount == @formula.value(node, figures)
    }
  }

  // So does every other line that's filled in, for its own part of the formula.
  claim if succeeds { is_right_so_far(@formula, @lines, result, figures) }

  // No label that the reader writes beside mentions a later line, or one that they left blank.
  claim if succeeds {
    every at, line in @lines {
      every target in line.mentioned {
        target <= at and (result[at] is none or result[target] is not none)
      }
    }
  }

  // Nothing else keeps the reader from getting to the end.
  claim if fails stopped { @has_to_stop(stopped, figures) }

  // The reader is never left to divide by zero without being told what to do.
  claim if fails stopped
      and stopped.reason is :zero_divisor
      and allows_all(@formula.inputs, figures) {
    if @warns_of_zero(stopped.line) returns warns { warns }
  }

  var written = List<Number?>()
  while written.size < @lines.size {
    // Each line so far has its own value, or was rightly skipped.
    invariant is_right_so_far(@formula, @lines, written, figures)

    // The reader has given the answers that the check assumed for the next line.
    invariant check.may_reach(@formula, @lines, written.size, figures)

    at = written.size
    answer = @do_next_line(written, figures)
    written.push(answer)
    if @lines[at].jump is some(jump) and jump.is_taken(answer != step.no) {
      entries = jump.entries.map(operand => some(look_back(written, operand)))
      written.grow_to(jump.to, none)
      written.append(entries)
    }
  }

  written
}

fn Sheet.do_next_line(self, written: [Number?], figures: List<Number>) -> Number {
  proved require written.size < @lines.size and is_right_so_far(@formula, @lines, written, figures)
  proved require check.may_reach(@formula, @lines, written.size, figures)
  spec operation = @lines[written.size].step.operation
  claim if succeeds { result == @formula.value(@lines[written.size].node, figures) }
  claim if fails stopped { @has_to_stop(stopped, figures) }

  // A subtraction only comes out below zero on a line that says to write a minus sign.
  claim if succeeds and operation is :subtract | :subtract_or_zero and result < 0 {
    if @warns_of_minus(written.size) returns warns { warns }
  }

  // The reader is never asked for a figure of an item that they don't have.
  proved require if operation is :input(index) and allows_all(@formula.inputs, figures) {
    index < @formula.inputs.size and is_asked(@formula.inputs[index], figures)
  }

  at = written.size
  line = @lines[at]
  prove check.line_works(@formula, @lines, at, figures)
  values = line.step.operands.map(operand => look_back(written, operand))
  step.carry_out(line.step.operation, values, figures) catch reason {
    fail Stopped { line: at, reason }
  }
}

spec fn is_right_so_far(
  formula: Formula,
  lines: [Line],
  written: [Number?],
  figures: [Number],
) -> Bool {
  written.size <= lines.size and every at, content in written {
    match content {
      some(amount) => amount == formula.value(lines[at].node, figures)
        and formula.agrees(lines[at].filled_if, figures)
      none => not formula.agrees(lines[at].filled_if, figures)
    }
  }
}

fn look_back(written: [Number?], operand: Operand) -> Number {
  // The reader is never asked for a line that they haven't come to, or that they skipped.
  proved require if operand is :earlier(line) { line < written.size and written[line] is not none }

  match operand {
    :fixed(value) => value
    :earlier(line) => written[line] else panic("a line refers to one that was skipped")
  }
}
