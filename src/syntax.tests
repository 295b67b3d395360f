// Writes a tree with its grouping made plain.
fn shape(expression: Expression) -> Text {
  match expression.form {
    :number(value) => number.text(value)
    :name(name) => name
    :sum(added, subtracted) => "sum({shapes(added)}; {shapes(subtracted)})"
    :product(factors, divisors) => "product({shapes(factors)}; {shapes(divisors)})"
    :call(name, arguments) => "{name}({shapes(arguments)})"
    :compare(left, comparison, right) => "({shape(left)} {comparison.symbol} {shape(right)})"
    :all_of(parts) => "all({shapes(parts)})"
    :any_of(parts) => "any({shapes(parts)})"
    :opposite(question) => "not({shape(question)})"
    :choice(question, if_yes, if_no) => "if({shape(question)} {shape(if_yes)} {shape(if_no)})"
  }
}

fn shapes(expressions: [Expression]) -> Text {
  expressions.map(each_one => shape(each_one)).join(" ")
}

fn parsed(expression: Str) -> Text {
  :definition(tree) =
    parse(`title "T" let x = ` + expression).statements[0].content else panic("that's a definition")
  shape(tree)
}

// The message, and the text that it points to.
fn complaint(statements: Str) -> Text {
  text = `title "T" ` + statements
  _ = parse(text) catch e { return "{e.message} @{text[e.at..].first_bytes(8)}" }
  "no mistake"
}

test "operators group as in arithmetic" {
  expect parsed("a - b * 2 + c") == "sum(a c; product(b 2; ))"
  expect parsed("a / b * (c - año)") == "product(a sum(c; año); b)"
  expect parsed("min(a, 1,000.50, 16%)  # a comment") == "min(a 1,000.5 0.16)"
}

test "conditions group as in speech" {
  expect parsed("a or not b <= 1 and c") == "any(a all(not((b <= 1)) c))"
  expect parsed("if a then 1 else if ifs then 2 else 3 + 4") == "if(a 1 if(ifs 2 sum(3 4; )))"
  expect complaint("let x = if a then 1") == "expected `else` @"
}

test "a file has a title, a language and statements" {
  source = parse("""
    title "Días"
    language english
    input days "Days worked": whole from 1 to 31
    result letters "Twice" = days * 2
    """)
  expect source.title == "Días" and source.language == :english
  expect source.statements.map(statement => statement.name) == ["days", "letters"]
  expect source.statements[0].content
    == :input(:amount(Range { places: 0, low: number.read("1"), high: number.read("31") }))
  expect parse(`title "T"`).language == :spanish
}

test "a mistake says what was expected, and where" {
  expect complaint("language french") == "expected spanish or english @french"
  expect complaint("let x = 1 2") == "expected input, let, result, chart or brackets @2"
  expect complaint("let x = (1 + 2") == "expected `)` @"
  expect complaint("let x = 1 + let y")
    == "expected a number or a name, but `let` is a keyword @let y"
  expect complaint("result x = 1") == "expected some words in double quotes @= 1"
  expect complaint("let x \"A\n\" = 1") == "expected a closing quote @\n\" = 1"
  expect complaint(`let x " " = 1`) == `expected some words between the quotes @" " = 1`
  expect complaint(`input x "X": decimals 9`) == "an input can have from 0 to 8 decimals @decimals"
  expect complaint(`input x "X": whole from 2 to 1`) == "this range ends before it starts @whole fr"
  expect complaint(`input x "X": whole to 1.5`).starts_with("this range has more decimals")
  expect complaint("let x = min(1,5)").contains("put a space after the comma")
  expect complaint("let x = " + "(".repeat(5_000)).starts_with("this nests too deeply")
}

fn second_tier(keyword: Str, row: Str) -> Tier? {
  source = parse(`title "T" ` + "{keyword} t \"T\" from 0: 0 from 9: {row}") catch _ { return none }
  :chart(tiers) = source.statements[0].content else panic("that's a chart")
  tiers[1]
}

test "however a bracket is written, it has the rate and the amount that staff read, or is refused" {
  (rate, rate_sign) = (each("0", "0.00", "0.16", "1", "6.40", "150", "1,000"), each("", "%"))
  amount = each("", "0", "0%", "14.32", "14.32%")
  tier = second_tier("brackets", (if amount == "" { "" } else { "{amount} + " }) + rate + rate_sign)

  is_clear = (rate_sign == "%" or rate is "0" | "0.00") and not amount.has('%')
  expect (tier is not none) == is_clear
  found = tier else return
  expect found.rate == number.read("{rate}%")
  expect if found.amount is some(fixed) { fixed == number.read(amount) } else { amount == "" }
}

test "a chart's value needs no %, and may have one" {
  value = each("6.40", "6.40%")
  expect second_tier("chart", value)?.amount == number.read(value)
}
