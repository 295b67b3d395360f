// Decides what a label may mention.
import ./syntax { Mistake, Statement }

// `group` is the position of the group that holds the statement.
data Declared { statement: read Statement, group: Size? }

// Each mention has to name a value that has a label, from within its group if it has one.
pub fn check_names(statements: [Statement]) {
  var names = Map<Str, Declared>()
  for index, statement in statements {
    if statement.content is :group(body) {
      for inner in body {
        names[inner.name] = Declared { statement: inner, group: index }
      }
    } else {
      names[statement.name] = Declared { statement, group: none }
    }
  }

  for _, owner in names {
    label = owner.statement.label else continue
    for mention in label.mentions {
      problem = problem_with(names.get(mention.name), owner.group) else continue
      fail Mistake { at: mention.at, message: "can't mention `{mention.name}`, since {problem}" }
    }
  }
}

fn problem_with(found: read Declared?, from_group: Size?) -> Text? {
  named = found else return "it isn't defined"
  if named.statement.content is :chart(_) { return "it's a chart" }
  if named.group is not none and named.group != from_group {
    return "this label is outside its group"
  }

  if named.statement.label is none { "it has no label" } else { none }
}
