// A formula as a graph of simple steps, in which no step appears twice.
import ./number { Places }
import ./step { Operand, Step }
import ./syntax { Entry, Language }

pub data Input { name: Text, entry: Entry }

// An amount comes with the most decimals that it can have.
pub type Kind = amount(Places) | question

pub data Node { step: Step, kind: Kind, label: Text? = none }

// The first nodes are the inputs, in order. `results` are positions in `nodes`.
pub data Formula {
  title: Text,
  language: Language,
  inputs: List<Input>,
  nodes: List<Node>,
  results: List<Size>,
}

// Whether dividing by this needs a warning. It's true if in doubt.
pub fn Formula.can_be_zero(self, operand: Operand) -> Bool {
  match operand {
    :fixed(value) => value == 0
    :earlier(node) => match @nodes[node].step {
      Step { operation: :input(index), .. } =>
        @inputs[index].entry is :amount(range) and range.low == 0
      Step { operation: :repeat, operands: [:fixed(value)] } => value == 0
      else => true
    }
  }
}

// What the reader is known to have answered to the question at a node.
pub data Fact { question: Size, is_yes: Bool }

// If the node is a choice that the facts decide, returns the value that it takes.
pub fn Formula.decided(self, node: Size, facts: [Fact]) -> Operand? {
  Step { operation: :choose, operands: [:earlier(question), if_yes, if_no] } =
    @nodes[node].step else return none
  fact = try facts.first_where(known => known.question == question)
  if fact.is_yes { if_yes } else { if_no }
}
