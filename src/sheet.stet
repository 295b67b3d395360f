// A worksheet, and what happens when someone follows it.
import ./formula { Formula }
import ./number { Number }
import ./step { Step, Stop }

// The step's operands are earlier lines, counted from 0. `node` is the formula's node whose value
// belongs on this line.
pub data Line { step: Step, node: Size }

pub data Sheet { formula: Formula, lines: List<Line> }

// The line at which the reader can't go on.
pub data Stopped { line: Size, reason: Stop }

// Follows the sheet as a person would, and returns what's written on each line.
pub fn Sheet.fill(self, inputs: [Number]) -> List<Number> {
  require inputs.size == @formula.inputs.size

  var written = List<Number>()
  for at, line in @lines {
    values: List<Number> = line.step.operands.map(operand => match operand {
      :fixed(value) => value
      :earlier(source) => written[source]
    })

    answer = step.carry_out(line.step.operation, values, inputs) catch reason {
      fail Stopped { line: at, reason }
    }

    written.push(answer)
  }

  written
}
