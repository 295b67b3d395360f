import ./helpers { Template }

const file = Template {
  opening: `title "T" input a "A": money input n "N": whole to 2 `,
  excerpt: :up_to_brace,
}

fn refused(name: Str, reason: Str) -> Text { "can't mention `{name}`, since {reason} @\{{name}" }

// Adds a mention of the name to this label.
fn with_mention(statements: Str, label: Str, name: Str) -> Text {
  statements.replace("\"{label}\"", "\"{label} \{{name}}\"")
}

const every_kind = """
  chart c "C" from 0: 1 brackets b "B" from 0: 1% let bare = a + 1
  each n "Item" input x "X": money let common "Common" = a * 2 let y "Y" = x + common end
  each n "Again" input z "Z": money end
  let s "S" = sum(y) + sum(z)
  result r "R" = round(c(s) + b(bare), cents)
  """

test "a mention has to name an input, a result or a `let` that has a label" {
  owner = each("X", "Y", "S", "R")
  for (name, reason) in [
    ("rnet", "it isn't defined"),
    ("min", "it isn't defined"),
    ("if", "it isn't defined"),
    ("3", "it isn't defined"),
    ("c", "it's a chart"),
    ("b", "it's a chart"),
    ("bare", "it has no label"),
  ] {
    expect file.complaint(with_mention(every_kind, owner, name)) == refused(name, reason)
  }

  expect file.complaint(with_mention(every_kind, owner, each("a", "n"))) == "no mistake"
}

test "a group's names can only be mentioned within it" {
  name = each("x", "common", "y")
  expect file.complaint(with_mention(every_kind, "Y", name)) == "no mistake"
  expect file.complaint(with_mention(every_kind, each("Z", "S", "R"), name))
    == refused(name, "this label is outside its group")
}

test "a mention isn't a use" {
  unused = each(`input u "U": money`, `let u "U" = a + 1`, `let u = 1`, `chart u "U" from 0: 1`)
  expect file.complaint(unused + ` result r "R {u}" = a + n`).starts_with("`u` is never used")
}

// The labels that come after the inputs a and n, with their lines' numbers, or else the mistake.
fn labels(statements: Str) -> Text {
  sheet = file.sheet(statements) catch Mistake(e) { return file.describe(statements, e) }

  var found = List<Text>()
  for at, line in sheet.lines {
    if at >= 2 and line.label_text() is some(label) { found.push("{at + 1}. {label}") }
  }

  found.join(" | ")
}

fn later(name: Str, line: Int, from: Int) -> Text {
  refused(name, "its line, {line}, comes after this label's, {from}")
}

fn skipped(name: Str, from: Int) -> Text {
  refused(name, "someone who fills in line {from} may have skipped its line")
}

test "a mention is of the line with that name's label, though others have the same value" {
  expect labels("""
    let s "S" = a + n let t "T" = n + a let u "U" = a
    result r "\{s} \{t} \{u} \{a} \{r}" = s + t + u
    """)
    == "3. S | 4. T | 5. U | 6. 3 4 5 1 6"
}

test "the sheet's order decides what's later, and not the file's" {
  expect labels(`result r "R {b}" = a + n + b input b "B": money`) == "3. B | 4. R 3"
  expect labels(`input b "B {r}": money result r "R" = a + n + b`) == later("r", 4, from: 3)

  // Work that no group needs waits until after the last one.
  statements = """
    let t "T" = a + 1 each n "I" input x "X": money end
    let s "S" = sum(x) result r "R" = s + t
    """
  expect labels(with_mention(statements, "T", "s")).ends_with("7. S | 8. T 7 | 9. R")
  expect labels(with_mention(statements, "S", "t")) == later("t", 8, from: 7)
}

test "a line in a branch can only be mentioned from within that branch" {
  statements = """
    let x "X" = a * 2 let y "Y" = x + 1 let z "Z" = a * 3
    let c "C" = if n > 0 then y + 1 else z + 1 result r "R" = c + 5
    """
  expect labels(with_mention(statements, "Y", "x")) == "4. X | 5. Y 4 | 7. Z | 8. C | 9. R"
  expect labels(with_mention(statements, "Z", "x")) == skipped("x", from: 7)
  expect labels(with_mention(statements, "C", "z")) == skipped("z", from: 8)
  expect labels(with_mention(statements, "R", "z")) == skipped("z", from: 9)
  expect labels(with_mention(statements, "R", "c")).ends_with("8. C | 9. R 8")
}

test "or from another branch that takes the same answer" {
  statements = """
    let x "X" = a * 2 let y "Y \{x}" = a * 3
    result r "R" = (if n > 0 then x else 0) + (if a > 9 then (if n > 0 then y else 1) else 0)
    """
  expect labels(statements).starts_with("4. X | 8. Y 4 |")
  expect labels(statements.replace("y else 1", "1 else y")) == skipped("x", from: 8)
}

test "a division that two branches repeat is mentioned by the reader's own line for it" {
  statements = """
    let d "D" = round(9 / a, 2) let x "X \{d}" = d + 1 let y "Y \{d}" = d + 2
    result r "R" = (if n = 1 then x else 0) + (if n = 2 then y else 0)
    """
  expect labels(statements) == "4. D | 5. X 4 | 8. D | 9. Y 8 | 11. R"
  expect labels(with_mention(statements, "R", "d")) == skipped("d", from: 11)
}

test "a value that no reader needs has no line to mention" {
  expect labels(
    `let x "X" = a * 2 result r "R {x}" = if n > 0 then (if n > 0 then 1 else x) else 2`
  ) == refused("x", "no line works it out")
}

const items = """
  let cap "Cap" = a * 2
  each n "\{x}" input x "X": money let common "Common" = cap + 1 let y "Y" = min(x, common) end
  each n "Again" input z "Z": money end
  result r "R" = sum(y) + sum(z)
  """

test "a group's name means the same item's line, or the one that all its items share" {
  expect labels(items.replace(`"Y"`, `"Y {x} {y} {common} {cap}"`)).starts_with(
    `4. Cap | 5. Common | 6. {x} 1: X | 7. {x} 1: Y 6 7 5 4 | 9. {x} 2: X | 10. {x} 2: Y 9 10 5 4 |`
  )

  expect labels(with_mention(items, "X", "y")) == later("y", 7, from: 6)
  expect labels(with_mention(items, "Common", "x"))
    == refused("x", "each item has its own, and this line is the same for all of them")
}

test "work that only a group needs is skipped by someone with no items" {
  expect labels(with_mention(items, "R", "cap")) == skipped("cap", from: 17)
  expect labels(with_mention(items, "Z", "cap")).contains("13. Again 1: Z 4 | 15. Again 2: Z 4 |")
}
