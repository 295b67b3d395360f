// Decides what a label may mention, and which line each mention stands for.
import ./check
import ./formula { Formula, Item }
import ./line { Line }
import ./syntax { Mention, Mistake, Statement }

// `group` is the position of the group that holds the statement.
data Declared { statement: read Statement, group: Size? }

// Each mention has to name a value that has a label, from within its group if it has one.
pub fn check_names(statements: [Statement]) {
  var names = Map<Str, Declared>()
  for index, statement in statements {
    if statement.content is :group(body) {
      for inner in body {
        names[inner.name] = Declared { statement: inner, group: index }
      }
    } else {
      names[statement.name] = Declared { statement, group: none }
    }
  }

  for _, owner in names {
    label = owner.statement.label else continue
    for mention in label.mentions {
      problem = problem_with(names.get(mention.name), owner.group) else continue
      fail refusal(mention, problem)
    }
  }
}

fn problem_with(found: read Declared?, from_group: Size?) -> Text? {
  named = found else return "it isn't defined"
  if named.statement.content is :chart(_) { return "it's a chart" }
  if named.group is not none and named.group != from_group {
    return "this label is outside its group"
  }

  if named.statement.label is none { "it has no label" } else { none }
}

fn refusal(mention: Mention, problem: Str) -> Mistake {
  Mistake { at: mention.at, message: "can't mention `{mention.name}`, since {problem}" }
}

// A line that has a label, and the item that the label names.
data Labeled { line: Size, item: Item? }

// Gives each mention its line. It goes by labels, since other lines can hold the same node's value.
pub fn find_lines(formula: Formula, edit lines: [Line]) {
  var labeled = Map<Text, List<Labeled>>()
  for at, line in lines {
    label = line.label else continue
    labeled.get_or_insert(label.name, []).push(Labeled { line: at, item: label.item() })
  }

  for at in 0..lines.size {
    label = lines[at].label else continue
    lines[at].mentioned = label.quoted.mentions.map(mention => {
      named = labeled.get(mention.name) else fail refusal(mention, "no line works it out")
      find_line(formula, lines, at, mention, named)
    })
  }
}

// The name has these lines: one for each item, or for each branch that repeats its division.
fn find_line(
  formula: Formula,
  lines: [Line],
  at: Size,
  mention: Mention,
  named: [Labeled],
) -> Size {
  item = lines[at].label?.item()
  own = named.filter(other => other.item is none or other.item == item).map(other => other.line)
  first = own.first()
    else fail refusal(mention, "each item has its own, and this line is the same for all of them")
  if first > at {
    fail refusal(mention, "its line, {first + 1}, comes after this label's, {at + 1}")
  }

  // A reader meets a label wherever they write, even if a jump has them write there.
  own.last_where(line => {
    line <= at and check.has_answered(formula, lines[line].filled_if, lines[at].filled_if)
  }) else fail refusal(mention, "someone who fills in line {at + 1} may have skipped its line")
}
