// A worksheet, and what happens when someone follows it.
import ./formula { Formula }
import ./number { Number }
import ./step { Operand, Step, Stop }

// The step's operands are earlier lines, counted from 0. `node` is the formula's node whose value
// belongs on this line.
pub data Line { step: Step, node: Size, label: Text? = none, jump: Jump? = none }

// After doing a line, the reader skips ahead to line `to`: always, or `when` they've answered so.
// With an `entry`, they write that on line `to` in place of doing it, and go on from the next.
pub data Jump { when: Bool?, entry: Operand?, to: Size }

pub fn Jump.is_taken(self, is_yes: Bool) -> Bool { @when is none or @when == is_yes }

// `results` has the line of each of the formula's results.
pub data Sheet { formula: Formula, lines: List<Line>, results: List<Size> }

// The line at which the reader can't go on.
pub data Stopped { line: Size, reason: Stop }

// Follows the sheet as a person would, and returns what's written on each line. A skipped line has
// none.
pub fn Sheet.fill(self, inputs: [Number]) -> List<Number?> {
  require inputs.size == @formula.inputs.size

  var written = List<Number?>()
  while written.size < @lines.size {
    at = written.size
    line = @lines[at]
    values = line.step.operands.map(operand => look_back(written, operand))
    answer = step.carry_out(line.step.operation, values, inputs) catch reason {
      fail Stopped { line: at, reason }
    }

    written.push(answer)
    if line.jump is some(jump) and jump.is_taken(answer != step.no) {
      entry = jump.entry.map(operand => look_back(written, operand))
      written.grow_to(jump.to, none)
      if entry is some(value) { written.push(value) }
    }
  }

  written
}

fn look_back(written: [Number?], operand: Operand) -> Number {
  match operand {
    :fixed(value) => value
    :earlier(line) => written[line] else panic("a line refers to one that was skipped")
  }
}
