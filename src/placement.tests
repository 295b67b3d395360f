// Repeating a step never changes an answer, so only these tests would notice one that's repeated
// for no reason.
import ./check
import ./helpers { follow, sheet_of }
import ./number
import ./random_formula
import ./sheet { Sheet }
import ./step { Comparison, Step }

// The nodes whose step is on more than one line. A question may be asked again to steer the reader.
fn repeated_nodes(sheet: Sheet) -> List<Size> {
  steps = sheet.lines.map(line => Step {
    operation: line.step.operation,
    operands: line.step.operands.map(operand => check.in_formula(sheet.lines, operand)),
  })

  var repeated = List<Size>()
  for at, node in sheet.formula.nodes {
    if node.kind is :amount(_) and node.step.operation is not :repeat {
      if steps.count(found => found == node.step) > 1 { repeated.push(at) }
    }
  }

  repeated
}

// Whether the results need this node's value, whichever way each choice goes.
fn is_always_needed(formula: Formula, wanted: Size) -> Bool {
  var needs_it = List<Bool>()
  for at, node in formula.nodes {
    through = node.step.operands.map(operand => operand is :earlier(source) and needs_it[source])
    needs_it.push(
      at == wanted or match (node.step.operation, through) {
        (:choose, [question, if_yes, if_no]) => question or (if_yes and if_no)
        else => through.has(true)
      }
    )
  }

  formula.results.any(node => needs_it[node])
}

test "a step that every reader needs is on just one line" {
  set_time_limit(120s)
  for seed in 0..1_000 {
    sheet = sheet_of(random_formula.sample(u64(seed), "english").text)
    expect repeated_nodes(sheet).filter(node => is_always_needed(sheet.formula, node)) == []
  }
}

// Ways to go on from an amount X, which all need it whatever the answers to P and Q are.
table Adjustment | text: Str {
  plain          | "X + 1"
  if_yes         | "if P then X * 2 else X"
  if_no          | "if P then X else X + a"
  either_way     | "if P then X + 2 else X - 3"
  three_ways     | "if P then X + 4 else if Q then X * 3 else X"
  four_ways      | "if P then (if Q then X + 5 else X) else (if Q then X + 6 else X + 7)"
  shared_choice  | "if P then (if Q then X + 8 else X) else (if Q then X + 8 else X) * 4"
  shared_step    | "if P then X + 9 else if Q then (X + 9) * 5 else X"
  in_question    | "if P then X else if X > 10 then a else 0"
}

type Adjustments = List<Adjustment> where it.size <= 6

test "a divisor that may be zero costs no lines if its quotient is always needed" (
  adjustments: Adjustments,
  is_in_branch: Bool,
) {
  var statements = "let x0 = round(a / b, cents)"
  for n, adjustment in adjustments {
    text = adjustment.text.replace("X", "x{n}").replace("P", "a > {n}").replace("Q", "b > {n}")
    statements += " let x{n + 1} = {text}"
  }

  last = "x{adjustments.size}"
  statements += ` result r "R" = `
    + if is_in_branch { "if a != 1 then {last} else 0" } else { last }
  opening = `title "T" input a "A": money input b "B": money `
  expect sheet_of(opening + statements).lines == sheet_of(opening + "from 1 " + statements).lines
}

fn stops(sheet: Sheet, a: Str, b: Str) -> Bool {
  _ = follow(sheet, "{a} {b}") catch _ { return true }
  false
}

test "a division under a comparison is repeated just if it can still meet a zero" {
  (symbol, limit) = (each(Comparison.all).symbol, each("0", "1"))
  question =
    each("b {symbol} {limit}", "{limit} {symbol} b", "not b {symbol} {limit}", "a {symbol} 1")
  quotient = each("round(a / b, 2)", "round(a / b, 2) + round(1 / b, 2)")
  branches = each("then {quotient} else 0", "then 0 else {quotient}")
  opening = `title "T" input a "A": money input b "B": money let x = ` + "if {question} {branches}"

  alone = sheet_of(opening + ` result r "R" = x + a`)
  can_stop = ["0", "1", "2"].any(a => stops(alone, a, "0"))
  sheet = sheet_of(opening + ` result r "R" = (if a > 8 then x else 0) + (if a > 9 then x else 0)`)
  expect repeated_nodes(sheet).is_empty() == not can_stop

  // A reader who takes neither branch is never stopped by it.
  expect ["0", "1", "2"].all(a => not stops(sheet, a, "0"))
}

test "a condition on one divisor doesn't protect another" {
  quotient = each("round(a / b, 2) + round(b / a, 2)", "round(round(1 / b, 2) / a, 2)")
  sheet = sheet_of("""
    title "T" input a "A": money input b "B": money
    let x = if {each("a", "b")} > 0 then {quotient} else 0
    result r "R" = (if a > 8 then x else 0) + (if a > 9 then x else 0)
    """)
  expect not stops(sheet, "0", "1") and not stops(sheet, "1", "0")
}

// What a divisor may be added up from, and whether that's above zero at its least.
table Addend | text: Str | is_above_zero: Bool {
  from_zero  | "b"       | false
  from_cent  | "c"       | true
  zero       | "0"       | false
  rate       | "0.16"    | true
}

table Naming  | opening: Str {
  written_out | ""
  named       | "let NAME = "
  labeled     | `let NAME "L" = `
}

// An addend, how it's named, and how the sum up to it is.
type Addends = List<(Addend, Naming, Naming)> where 1 <= it.size <= 5

fn Naming.apply(self, value: Str, name: Str, edit statements: Text) -> Text {
  if self is :written_out { return value }
  statements += " {@opening.replace("NAME", name)}{value}"
  name
}

test "a division by a sum is warned of, and repeated, just if the sum can be zero" (
  addends: Addends,
  subtracts: Bool,
) {
  var statements = "", sum = ""
  for n, (addend, own, so_far) in addends {
    term = own.apply(addend.text, "t{n}", edit statements)
    sum = so_far.apply(if n == 0 { term } else { "{sum} + {term}" }, "s{n}", edit statements)
  }

  // The program refuses a divisor that's a fixed zero.
  if addends.all(((addend, _, _)) => addend is :zero) { sum += " + b" }
  sheet = sheet_of("""
    title "T" input a "A": money input b "B": money input c "C": money from 0.01 {statements}
    let x = round(a / ({sum}{if subtracts { " - b" } else { "" }}), cents)
    result r "R" = (if b > 8 then x else 0) + (if c > 9 then x else 0)
    """)

  can_be_zero = subtracts or not addends.any(((addend, _, _)) => addend.is_above_zero)
  expect (any at in 0..sheet.lines.size { sheet.warns_of_zero(at) }) == can_be_zero
  expect repeated_nodes(sheet).is_empty() == not can_be_zero
}

test "a branch shares a quotient with the later part of its condition" {
  choice = each(
    "if b > 0 and X > N then X - 1 else 0",
    "if not b = 0 and a > N and X > 1 and X < 900 then X - 1 else a * 2",
    "if b = 0 or X <= N then 0 else X - 1",
    "if not (b = 0 or X <= N) then X - 1 else 0",
  )

  // Each link that repeated the one before it would double the sheet.
  var text = `title "T" input a "A": money input b "B": money let x0 = round(a / b, 2)`
  for n in 1..=12 {
    text += " let x{n} = " + choice.replace("X", "x{n - 1}").replace("N", "{n}")
  }

  sheet = sheet_of(text + ` result r "R" = x12`)
  expect repeated_nodes(sheet) == []
  expect follow(sheet, "300 2")[sheet.results[0]] == number.read("138")
  expect not stops(sheet, "300", "0")
}

// Each line after the inputs a and n, by its label or else its operation.
fn outline(statements: Str) -> Text {
  opening = `title "T" input a "A": whole input n "N": whole to 2 `
  sheet_of(opening + statements).lines[2..]
    .map(line => line.label_text() else copy "{line.step.operation}".trim_prefix(":").cut('(').0)
    .join(", ")
}

test "work that's the same for every item is done once, by those who need it" {
  group = `each n "I" input x "X": whole let y "Y" = min(x, a * 2) end `
  expect outline(group + `result r "R" = sum(y)`)
    == "compare, multiply, I 1: X, I 1: Y, compare, I 2: X, I 2: Y, R"
  expect outline(group + `result r "R" = sum(y) - a * 2`)
    == "multiply, compare, I 1: X, I 1: Y, compare, I 2: X, I 2: Y, add, R"
  expect outline(group + `each n "J" let z = a * 2 end result r "R" = sum(y) + sum(z)`)
    == "multiply, compare, I 1: X, I 1: Y, compare, I 2: X, I 2: Y, add, compare, compare, add, R"
}

test "a label on such work is printed once, and names no item" {
  statements = """
    each n "I"
      let over "Over" = max(a - n, 0)
      let gap "Gap" = a - n
      let cap "Cap" = 500
      input x "X": whole
      let y "Y" = min(x, over, gap * cap)
    end
    result r "R" = sum(y)
    """
  expect outline(statements)
    == "compare, Gap, Over, Cap, multiply, I 1: X, I 1: Y, compare, I 2: X, I 2: Y, R"
}

test "a division that the items share only stops someone who has an item that needs it" {
  text = """
    title "T" input a "A": whole input n "N": whole to 2
    each n "I" input x "X": whole let y = x + round(6 / a, 0) end
    result r "R" = sum(y)
    """
  always = sheet_of(text)
  sometimes = sheet_of(text.replace("x + ", "if x < 5 then 0 else "))
  expect repeated_nodes(always) == []
  for (sheet, figures, is_stopped) in [
    (always, "0 0 9 9", false),
    (always, "0 1 9 9", true),
    (sometimes, "0 1 1 9", false),
    (sometimes, "0 2 1 9", true),
  ] {
    written = follow(sheet, figures) catch _ { [] }
    expect written.is_empty() == is_stopped
  }
}

test "with groups, a step is only repeated if it may divide by zero" {
  set_time_limit(120s)
  for seed in 0..1_000 {
    sheet = sheet_of(random_formula.sample(u64(seed), "english", has_groups: true).text)
    nodes = sheet.formula.nodes

    // Each sum has its own running total, even if another adds up the same amounts.
    totals =
      sheet.formula.groups.flat_map(group => group.sums.flat_map(sum => positions(sum.totals)))
    for node in repeated_nodes(sheet) {
      expect nodes[node].risk is not none
        or totals.any(total => nodes[total].step == nodes[node].step)
    }
  }
}
