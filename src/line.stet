// One line of a sheet. Lines are counted from 0 here, and from 1 on paper.
import ./formula { Fact, Label }
import ./step { Operand, Step }

pub data Line {
  step: Step,  // its operands are lines
  node: Size,  // the formula's node whose value belongs on this line
  label: Frozen<Label>? = none,
  mentioned: List<Size> = [],  // the line that each of the label's mentions stands for
  jump: Jump? = none,
  reached_if: List<Fact>,  // what anyone who does this line has answered
  filled_if: List<Fact>,  // whoever has answered so has this line filled, perhaps by a jump's entry
}

pub fn Line.label_text(self) -> Text? { @label.map(label => label.text(@mentioned)) }

// After doing a line, the reader skips ahead to line `to`: always, or `when` they've answered so.
// They write any `entries` on the lines from there on, in place of doing those, and go on from the
// next.
pub data Jump { when: Bool?, entries: List<Operand>, to: Size }

pub fn Jump.is_taken(self, is_yes: Bool) -> Bool { @when is none or @when == is_yes }
