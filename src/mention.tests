import ./translate { translate }

const opening = `title "T" input a "A": money input n "N": whole to 2 `

// The message, and the mention that it points to.
fn complaint(statements: Str) -> Text {
  text = opening + statements
  _ = translate(syntax.parse(text)) catch e { return "{e.message} @{text[e.at..].cut('}').0}" }
  "no mistake"
}

fn refusal(name: Str, reason: Str) -> Text { "can't mention `{name}`, since {reason} @\{{name}" }

// Adds a mention of the name to this label.
fn with_mention(statements: Str, label: Str, name: Str) -> Text {
  statements.replace("\"{label}\"", "\"{label} \{{name}}\"")
}

const every_kind = """
  chart c "C" from 0: 1 brackets b "B" from 0: 1% let bare = a + 1
  each n "Item" input x "X": money let common "Common" = a * 2 let y "Y" = x + common end
  each n "Again" input z "Z": money end
  let s "S" = sum(y) + sum(z)
  result r "R" = round(c(s) + b(bare), cents)
  """

test "a mention has to name an input, a result or a `let` that has a label" {
  owner = each("X", "Y", "S", "R")
  for (name, reason) in [
    ("rnet", "it isn't defined"),
    ("min", "it isn't defined"),
    ("if", "it isn't defined"),
    ("3", "it isn't defined"),
    ("c", "it's a chart"),
    ("b", "it's a chart"),
    ("bare", "it has no label"),
  ] {
    expect complaint(with_mention(every_kind, owner, name)) == refusal(name, reason)
  }

  expect complaint(with_mention(every_kind, owner, each("a", "n"))) == "no mistake"
}

test "a group's names can only be mentioned within it" {
  name = each("x", "common", "y")
  expect complaint(with_mention(every_kind, "Y", name)) == "no mistake"
  expect complaint(with_mention(every_kind, each("Z", "S", "R"), name))
    == refusal(name, "this label is outside its group")
}

test "a mention isn't a use" {
  unused = each(`input u "U": money`, `let u "U" = a + 1`, `let u = 1`, `chart u "U" from 0: 1`)
  expect complaint(unused + ` result r "R {u}" = a + n`).starts_with("`u` is never used")
}
