// A formula as a graph of simple steps, in which no step appears twice.
import ./number { Places }
import ./step { Step }
import ./syntax { Entry, Language }

pub data Input { name: Text, entry: Entry }

// `places` is the most decimals that the step's answer can have.
pub data Node { step: Step, places: Places, label: Text? = none }

// The first nodes are the inputs, in order. `results` are positions in `nodes`.
pub data Formula {
  title: Text,
  language: Language,
  inputs: List<Input>,
  nodes: List<Node>,
  results: List<Size>,
}
