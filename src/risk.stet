// Which steps could stop a reader, by dividing by zero on the way to their value.
import ./formula { Node, can_be_zero, rules_out_zero }
import ./step { Operand, Step }

// The divisors that could be zero when a node is worked out.
pub type Risk = divisor(Operand) | several

// A step has its own divisor's risk, and its operands' risks unless it's a choice that guards them.
pub fn risk_of(nodes: [Node], content: Step, risk_at: fn(Size) -> Risk?) -> Risk? {
  var found = List<Risk>()
  if content is Step { operation: :divide(_), operands: [_, divisor] }
      and can_be_zero(nodes, divisor) {
    found.push(:divisor(divisor))
  }

  for position, operand in content.operands {
    :earlier(source) = operand else continue
    risk = risk_at(source) else continue
    is_guarded = content.question() is some(question)
      and content.branch_at(position) is some(branch)
      and risk is :divisor(divisor)
      and rules_out_zero(nodes[question].step, is_yes: branch is :if_yes, amount: divisor)
    if not is_guarded { found.push(risk) }
  }

  first = try found.first()
  if found.all(risk => risk == first) { first } else { :several }
}
