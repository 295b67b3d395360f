import ./helpers { Template }

// Writes a tree with its grouping made plain.
fn shape(expression: Expression) -> Text {
  match expression.form {
    :number(value, _) => number.text(value)
    :name(name) => name
    :terms(added, subtracted) => "sum({shapes(added)}; {shapes(subtracted)})"
    :product(factors, divisors) => "product({shapes(factors)}; {shapes(divisors)})"
    :call(name, arguments) => "{name}({shapes(arguments)})"
    :compare(left, comparison, right) => "({shape(left)} {comparison.symbol} {shape(right)})"
    :all_of(parts) => "all({shapes(parts)})"
    :any_of(parts) => "any({shapes(parts)})"
    :opposite(question) => "not({shape(question)})"
    :choice(question, if_yes, if_no) => "if({shape(question)} {shape(if_yes)} {shape(if_no)})"
  }
}

fn shapes(expressions: [Expression]) -> Text {
  expressions.map(each_one => shape(each_one)).join(" ")
}

fn parsed(expression: Str) -> Text {
  :definition(tree) =
    parse(`title "T" let x = ` + expression).statements[0].content else panic("that's a definition")
  shape(tree)
}

const file = Template { opening: `title "T" `, excerpt: :eight_bytes }

test "operators group as in arithmetic" {
  expect parsed("a - b * 2 + c") == "sum(a c; product(b 2; ))"
  expect parsed("a / b * (c - año)") == "product(a sum(c; año); b)"
  expect parsed("min(a, 1,000.50, 16%)  # a comment") == "min(a 1,000.5 0.16)"
}

test "conditions group as in speech" {
  expect parsed("a or not b <= 1 and c") == "any(a all(not((b <= 1)) c))"
  expect parsed("if a then 1 else if ifs then 2 else 3 + 4") == "if(a 1 if(ifs 2 sum(3 4; )))"
  expect file.complaint("let x = if a then 1") == "expected `else` @"
}

test "a file has a title, a language and statements" {
  source = parse("""
    title "Días"
    language english
    input days "Days worked": whole from 1 to 31
    result letters "Twice" = days * 2
    """)
  expect source.title == "Días" and source.language == :english
  expect source.statements.map(statement => statement.name) == ["days", "letters"]
  expect source.statements[0].content == :input(:amount(Range {
    measure: :whole,
    places: 0,
    low: number.read("1"),
    high: number.read("31"),
  }))

  expect parse(`title "T"`).language == :spanish
}

test "a mistake says what was expected, and where" {
  expect file.complaint("language french") == "expected spanish or english @french"
  expect file.complaint("let x = 1 2") == "expected input, let, result, chart or brackets @2"
  expect file.complaint("let x = (1 + 2") == "expected `)` @"
  expect file.complaint("let x = 1 + let y")
    == "expected a number or a name, but `let` is a keyword @let y"
  expect file.complaint("result x = 1") == "expected some words in double quotes @= 1"
  expect file.complaint("let x \"A\n\" = 1") == "expected a closing quote @\n\" = 1"
  expect file.complaint(`let x " " = 1`) == `expected some words between the quotes @" " = 1`
  expect file.complaint(`input x "X": decimals 9`)
    == "an input can have from 0 to 8 decimals @decimals"
  expect file.complaint(`input x "X": whole from 2 to 1`)
    == "this range ends before it starts @whole fr"
  expect file.complaint(`input x "X": whole to 1.5`).starts_with("this range has more decimals")
  expect file.complaint("let x = min(1,5)").contains("put a space after the comma")
  expect file.complaint("let x = " + "(".repeat(5_000)).starts_with("this nests too deeply")
}

fn second_tier(keyword: Str, row: Str) -> Tier? {
  source = parse(`title "T" ` + "{keyword} t \"T\" from 0: 0 from 9: {row}") catch _ { return none }
  :chart(written) = source.statements[0].content else panic("that's a chart")
  written.tiers[1]
}

test "however a bracket is written, it has the rate and the amount that staff read, or is refused" {
  (rate, rate_sign) = (each("0", "0.00", "0.16", "1", "6.40", "150", "1,000"), each("", "%"))
  amount = each("", "0", "0%", "14.32", "14.32%")
  tier = second_tier("brackets", (if amount == "" { "" } else { "{amount} + " }) + rate + rate_sign)

  is_clear = (rate_sign == "%" or rate is "0" | "0.00") and not amount.has('%')
  expect (tier is not none) == is_clear
  found = tier else return
  expect found.rate == number.read("{rate}%")
  expect if found.amount is some(fixed) { fixed == number.read(amount) } else { amount == "" }
}

test "a chart's value needs no %, and may have one" {
  value = each("6.40", "6.40%")
  expect second_tier("chart", value)?.amount == number.read(value)
}

table Cell     | text: Str | is_zero: Bool {
  zero         | "0"       | true
  zero_cents   | "0.00"    | true
  zero_percent | "0%"      | true
  tiny         | "0.0001"  | false
  plain        | "1.1"     | false
  large        | "12,900"  | false
  percent      | "1.1%"    | false
  high_percent | "150%"    | false
}

type MoreCells = List<Cell> where it.size <= 5

test "a chart's values are all on one scale, or it's refused at the first that lacks its %" (
  first: Cell,
  more: MoreCells,
) {
  cells = [first] + more
  var text = `title "T" chart other "O" from 0: 7 from 1: 8 chart c "C"`, bare = List<Size>()
  for row, cell in cells {
    text += " from {row}%: "
    if not cell.is_zero and not cell.text.has('%') { bare.push(text.size) }
    text += cell.text
  }

  is_mixed = not bare.is_empty() and cells.any(cell => cell.text.has('%'))
  source = parse(text) catch e {
    expect is_mixed and e.at == bare[0] and e.message.contains("% is missing")
    return
  }

  expect not is_mixed
  :chart(written) = source.statements[1].content else panic("that's a chart")
  expect written.tiers.map(tier => tier.amount) == cells.map(cell => some(number.read(cell.text)))
}

// `has_comma` is for a number with a comma, outside any parentheses.
table Argument | text: Str                | has_comma: Bool {
  name         | "a"                      | false
  numbered     | "x1"                     | false
  plain        | "100"                    | false
  grouped      | "500,000"                | true
  in_sum       | "a + 1,000.50 * b"       | true
  in_branch    | "if a then 1,000 else b" | true
  after_call   | "max(a,b) + 1,000%"      | true
  enclosed     | "(1,000 + a)"            | false
  loose_call   | "max(a, (b), 1,000)"     | false
  tight_call   | "max(a,b)"               | false
  commented    | "a # 1,000 (b,c\n"       | false
}

table Comma | text: Str | is_tight: Bool {
  tight     | ","       | true
  set_off   | " ,"      | true
  space     | ", "      | false
  tab       | ",\t"     | false
  new_line  | ",\n"     | false
}

type MoreArguments = List<(Comma, Argument)> where it.size <= 4

test "a call has the arguments that its commas show, or is refused if they can mean two things" (
  first: Argument,
  more: MoreArguments,
) {
  var text: Text = first.text, shown: List<Text> = [first.text], last = first
  var has_tight_comma = false, has_grouped_number = first.has_comma
  for (comma, argument) in more {
    text += comma.text + argument.text
    if comma is :tight and last is :plain | :grouped and argument is :plain | :grouped {
      shown[shown.size - 1] += ",{argument.text}"
      has_grouped_number = true
    } else {
      shown.push(argument.text)
      has_tight_comma = has_tight_comma or comma.is_tight
      has_grouped_number = has_grouped_number or argument.has_comma
    }

    last = argument
  }

  // What's around the call doesn't count.
  formula = "f(1,000, g({text}), 1,000)"
  is_too_long = shown.any(argument => argument[0].is_digit() and argument.count(",") > 4)
  if is_too_long or (has_tight_comma and has_grouped_number) {
    problem: Text = if is_too_long { "at most 15 digits" } else { "put a space after each comma" }
    expect file.complaint("let x = {formula}").contains(problem)
  } else {
    expect parsed(formula) == "f(1,000 g({shown.map(part => parsed(part)).join(" ")}) 1,000)"
  }
}

test "a comma in a number only clashes with a tight one in the same call" {
  refused = each("min(a,5,000)", "min(5,000,a)", "round(a * 1,000,cents)", "f(g(a, b),1,000)")
  expect file.complaint("let x = {refused}").starts_with("put a space after each comma")
  expect parsed("max(a,b)") == "max(a b)"
  expect parsed("min(a, 5,000)") == "min(a 5,000)"
  expect parsed("min(a, 100,200)") == "min(a 100,200)"
  expect parsed("min(x1,200)") == "min(x1 200)"
  expect parsed("min(a,(5,000))") == "min(a 5,000)"
}

test "a group has a count, a word for an item, and statements up to its `end`" {
  source = parse(`title "T" each n "Child" input x "X": money let y = x end let z = sum(y)`)
  expect source.statements.map(statement => statement.name) == ["n", "z"]
  expect source.statements[0].label?.value == Quoted { words: "Child" }
  :group(body) = source.statements[0].content else panic("that's a group")
  expect body.map(statement => statement.name) == ["x", "y"]
}

test "`each` and `end` can be names, even in a group" {
  expect parse(file.text(`each end "E" input each "E": whole let sum = each * end end`)) succeeds
}

test "a group holds some inputs and definitions, and nothing else" {
  expect file.complaint(`each n "C" end`) == `this group is empty @each n "`
  expect file.complaint(`each n "C" let x = 1`) == "this group has no `end` @each n \""
  expect file.complaint(`each n let x = 1 end`) == "expected some words in double quotes @let x = "
  expect file.complaint(`each 3 "C" let x = 1 end`) == `expected the name of a count @3 "C" le`
  expect file.complaint("let x = 1 end").ends_with("(this `end` has no `each`) @end")

  other = each(`result r "R" = 1`, `chart c "C" from 0: 1`, `brackets b`, `each m "M"`, "oops end")
  expect file.complaint(`each n "C" let x = 1 ` + other + " end")
    == "expected `end`, since a group holds only `input` and `let` @{other.first_bytes(8)}"
}

test "a label's mentions are placed in its words and in the file" {
  label = "\"\u{a0} " + `Línea {año_1} # y {b}{b} "`
  text =
    `title "T" ` + each("input x L: money", "let x L = 1", "result x L = 1").replace("L", label)
  quoted = parse(text).statements[0].label else panic("it has a label")
  expect quoted.mentions.map(mention => mention.name) == ["año_1", "b", "b"]
  for mention in quoted.mentions {
    expect quoted.words[mention.start..mention.end] == `{` + mention.name + `}`
    expect text[mention.at..].starts_with(quoted.words[mention.start..])
  }
}

test "a brace that isn't part of a mention is refused" {
  for (words, shown) in [
    (`{a`, `{a`),
    (`{} b`, `{}`),
    (`} b`, `}`),
    (`{ a} b`, `{ a}`),
    (`{a } b`, `{a }`),
    (`{a.1} b`, `{a.1}`),
    (`{sum(a)} b`, `{sum(a)}`),
    (`{{a}}`, `{{a}`),
    (`{a {b}`, `{a {b}`),
  ] {
    rest = "{words}\" = 1"
    expect file.complaint(`let x "Line {c}` + rest)
      == "`{shown}` isn't a mention, which is just a name between braces @{rest.first_bytes(8)}"
  }
}

test "braces mean nothing in a title, or in the word for an item" {
  words = each(`{a}`, `} {`)
  source = parse(
    `title W chart c W from 0: 1 brackets b W from 0: 0 each n W let x = 1 end`.replace(
      "W",
      "\"{words}\"",
    )
  )
  expect source.title == words
  expect source.statements.all(statement => statement.label?.value == Quoted { words })
}
