// Lays a formula's steps out as the lines of a sheet.
import ./formula { Formula }
import ./sheet { Line, Sheet }
import ./step { Operand, Step }

pub fn lower(formula: Formula) -> Sheet {
  var needed = Set.of(formula.results)
  for node in reverse 0..formula.nodes.size {
    if not needed.has(node) { continue }
    for operand in formula.nodes[node].step.operands {
      if operand is :earlier(source) { needed.add(source) }
    }
  }

  var lines = List<Line>(), line_of = Map<Size, Size>()
  for node, content in formula.nodes {
    if not needed.has(node) { continue }
    operands: List<Operand> = content.step.operands.map(operand => match operand {
      :fixed(_) => operand
      :earlier(source) => :earlier(line_of[source])
    })

    line_of[node] = lines.size
    lines.push(Line { step: Step { operation: content.step.operation, operands }, node })
  }

  Sheet { formula, lines }
}
