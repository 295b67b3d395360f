// Reads a formula's file into a tree. Each `at` is a byte offset in the file, for messages.
import scan { Scanner }
import unicode
import ./number { Number, Places, Way }
import ./step { Comparison }

pub data Mistake { at: Size, message: Text }

pub type Language = spanish | english
pub data Source { title: Text, language: Language, statements: List<Statement> }
pub data Statement { at: Size, name: Text, label: Frozen<Quoted>?, content: Content }

// The words between quotes, as they're written. Only a line's label has mentions.
pub data Quoted { words: Text, mentions: List<Mention> = [] }

// A name in braces. It takes up the bytes from `start` to `end` of its label's words.
pub data Mention { at: Size, name: Text, start: Size, end: Size }

pub type Content =
  | input(Entry)
  | definition(Expression)
  | result(Expression)
  | chart(Table)
  | group(List<Statement>)  // Its name is the count's, and its label is the word for an item.

// A row of a chart has an amount. A bracket has a rate, and may have an amount before it.
pub data Tier { at: Size, start: Number, amount: Number?, rate: Number? }

// The rows of a `chart`, or of `brackets`, which are the ones that have rates.
pub data Table { has_rates: Bool, tiers: List<Tier> }
  where every tier in tiers { (tier.rate is not none) == has_rates }

// What the taxpayer may write on an input's line.
pub type Entry = amount(Range) | yes_or_no

// Only a `decimals` input can be a rate, and so take a percentage.
pub type Measure = money | whole | decimals

pub data Range { measure: Measure, places: Places, low: Number, high: Number? }
  where low % number.unit(places) == 0 and low <= (high else low)

pub data Expression { at: Size, form: Form }

pub type Form =
  | number(Number, is_percent: Bool)
  | name(Text)
  | terms(added: List<Expression>, subtracted: List<Expression>)
  | product(factors: List<Expression>, divisors: List<Expression>)
  | call(name: Text, arguments: List<Expression>)
  | compare(left: Expression, comparison: Comparison, right: Expression)
  | all_of(List<Expression>)
  | any_of(List<Expression>)
  | opposite(Expression)
  | choice(question: Expression, if_yes: Expression, if_no: Expression)

const keywords: List<Text> = [
  "title", "language", "input", "let", "result", "chart", "brackets", "from", "to", "if", "then",
  "else", "and", "or", "not",
]

pub table rounding_way(name: Str) -> Way? {
  "round"           => :half_up
  "round_half_down" => :half_down
  "round_down"      => :down
  "round_up"        => :up
  else              => none
}

// Whether a call adds up a group's items. A chart may be named `sum` too, and then it takes
// whatever isn't a name in a group that has ended. The translator and the check on percentages have
// to read a call alike, so both ask here.
pub fn is_sum(name: Str, names_chart: Bool, takes_grouped_name: Bool) -> Bool {
  name == "sum" and (takes_grouped_name or not names_chart)
}

pub fn parse(text: Str) -> Source {
  var input = scan.new(text, scan.Comments { line: "#" })
  expect_word(edit input, "title")
  title = parse_words(edit input)
  language = if eat_word(edit input, "language") { parse_language(edit input) } else { :spanish }

  var statements = List<Statement>()
  while input.skip_to_token() is not none {
    is_group = peek_word(input) == "each"
    statements.push(if is_group { parse_group(edit input) } else { parse_statement(edit input) })
  }

  Source { title, language, statements }
}

fn parse_language(edit input: Scanner) -> Language {
  at = next_offset(edit input)
  Language.from_name(next_word(edit input))
    else fail Mistake { at, message: "expected spanish or english" }
}

// `each` and `end` are only looked for where a statement can start, so they can be names too.
fn parse_group(edit input: Scanner) -> Statement {
  start = next_offset(edit input)
  expect_word(edit input, "each")
  at = next_offset(edit input)
  name = parse_name(edit input, "the name of a count")
  label = Frozen.of(Quoted { words: parse_words(edit input) })

  var body = List<Statement>()
  while peek_word(input) is "input" | "let" { body.push(parse_statement(edit input)) }
  if input.skip_to_token() is none {
    fail Mistake { at: start, message: "this group has no `end`" }
  }

  if not eat_word(edit input, "end") {
    fail mistake(edit input, "expected `end`, since a group holds only `input` and `let`")
  }

  if body.is_empty() { fail Mistake { at: start, message: "this group is empty" } }
  Statement { at, name, label, content: :group(body) }
}

fn parse_statement(edit input: Scanner) -> Statement {
  start = next_offset(edit input)
  keyword = next_word(edit input)
  if keyword is not ("input" | "let" | "result" | "chart" | "brackets") {
    hint = if keyword == "end" { " (this `end` has no `each`)" } else { "" }
    fail Mistake { at: start, message: "expected input, let, result, chart or brackets{hint}" }
  }

  at = next_offset(edit input)
  name = parse_name(edit input, "a name")
  label: Quoted? = match keyword {
    "chart" | "brackets" => Quoted { words: parse_words(edit input) }
    "let" if input.skip_to_token() != '"' => none
    else => parse_label(edit input)
  }

  content: Content = match keyword {
    "input" => :input(parse_entry(edit input))
    "chart" => :chart(parse_chart(edit input))
    "brackets" => :chart(parse_brackets(edit input))
    "let" => :definition(parse_value(edit input))
    else => :result(parse_value(edit input))
  }

  Statement { at, name, label: label.map(quoted => Frozen.of(quoted)), content }
}

fn parse_entry(edit input: Scanner) -> Entry {
  expect_symbol(edit input, ":")
  if eat_word(edit input, "yes_no") { :yes_or_no } else { :amount(parse_range(edit input)) }
}

fn parse_range(edit input: Scanner) -> Range {
  at = next_offset(edit input)
  measure = Measure.from_name(next_word(edit input))
    else fail Mistake { at, message: "expected money, whole, decimals or yes_no" }
  places: Places = match measure {
    :money => 2
    :whole => 0
    :decimals => as_places(parse_number(edit input))
      else fail Mistake { at, message: "an input can have from 0 to 8 decimals" }
  }

  low: Number = if eat_word(edit input, "from") { parse_number(edit input) } else { 0 }
  high: Number? = if eat_word(edit input, "to") { parse_number(edit input) } else { none }
  if high is some(end) and end < low {
    fail Mistake { at, message: "this range ends before it starts" }
  }

  if max(number.places_of(low), number.places_of(high else 0)) > places {
    fail Mistake { at, message: "this range has more decimals than the input does" }
  }

  Range { measure, places, low, high }
}

// What follows `from`, as far as the first number after the colon.
data Row { at: Size, start: Number, first: Numeral }

fn parse_row(edit input: Scanner) -> Row {
  at = next_offset(edit input)
  start = parse_number(edit input)
  expect_symbol(edit input, ":")
  Row { at, start, first: parse_numeral(edit input) }
}

fn parse_chart(edit input: Scanner) -> Table {
  expect_word(edit input, "from")
  var rows: List<Row> = [parse_row(edit input)]
  while eat_word(edit input, "from") { rows.push(parse_row(edit input)) }

  if rows.any(row => row.first.is_percent)
      and rows.first_where(row => lacks_percent(row.first)) is some(bare) {
    message = "the % is missing here, since another value in this chart has one"
    fail Mistake { at: bare.first.at, message }
  }

  tiers =
    rows.map(row => Tier { at: row.at, start: row.start, amount: row.first.value, rate: none })
  Table { has_rates: false, tiers }
}

fn parse_brackets(edit input: Scanner) -> Table {
  expect_word(edit input, "from")
  var tiers: List<Tier> = [parse_bracket(edit input)]
  while eat_word(edit input, "from") { tiers.push(parse_bracket(edit input)) }
  Table { has_rates: true, tiers }
}

fn parse_bracket(edit input: Scanner) -> Tier {
  Row { at, start, first } = parse_row(edit input)
  if not input.eat_token("+") {
    return Tier { at, start, amount: none, rate: as_rate(first) }
  }

  Tier { at, start, amount: as_fixed_amount(first), rate: as_rate(parse_numeral(edit input)) }
}

// Zero is the same with a % or without.
fn lacks_percent(numeral: Numeral) -> Bool { not numeral.is_percent and numeral.value != 0 }

// Official tariffs print 6.40 for 6.40%, so a rate with no % is likely a hundred times too large.
fn as_rate(numeral: Numeral) -> Number {
  if lacks_percent(numeral) {
    fail Mistake { at: numeral.at, message: "a bracket's rate needs a % after it, as in 6.40%" }
  }

  numeral.value
}

fn as_fixed_amount(numeral: Numeral) -> Number {
  if numeral.is_percent {
    message = "the % belongs on the rate, after the fixed amount, as in 14.32 + 6.40%"
    fail Mistake { at: numeral.at, message }
  }

  numeral.value
}

// Reads a number as a count of decimal places.
pub fn as_places(count: Number) -> Places? {
  if count % number.one != 0 { return none }
  Places.of(Int(count / number.one))
}

fn parse_value(edit input: Scanner) -> Expression {
  expect_symbol(edit input, "=")
  parse_expression(edit input) catch TooDeep(_) {
    fail mistake(edit input, "this nests too deeply")
  }
}

fn parse_expression(edit input: Scanner) -> Expression {
  max_depth 200

  at = next_offset(edit input)
  if not eat_word(edit input, "if") { return parse_any_of(edit input) }
  question = parse_expression(edit input)
  expect_word(edit input, "then")
  if_yes = parse_expression(edit input)
  expect_word(edit input, "else")
  Expression { at, form: :choice(question, if_yes, parse_expression(edit input)) }
}

fn parse_any_of(edit input: Scanner) -> Expression {
  at = next_offset(edit input)
  var parts: List<Expression> = [parse_all_of(edit input)]
  while eat_word(edit input, "or") { parts.push(parse_all_of(edit input)) }
  if parts.size == 1 { parts.remove(0) } else { Expression { at, form: :any_of(parts) } }
}

fn parse_all_of(edit input: Scanner) -> Expression {
  at = next_offset(edit input)
  var parts: List<Expression> = [parse_opposite(edit input)]
  while eat_word(edit input, "and") { parts.push(parse_opposite(edit input)) }
  if parts.size == 1 { parts.remove(0) } else { Expression { at, form: :all_of(parts) } }
}

fn parse_opposite(edit input: Scanner) -> Expression {
  at = next_offset(edit input)
  if not eat_word(edit input, "not") { return parse_comparison(edit input) }
  Expression { at, form: :opposite(parse_comparison(edit input)) }
}

fn parse_comparison(edit input: Scanner) -> Expression {
  at = next_offset(edit input)
  left = parse_terms(edit input)
  for comparison in Comparison.all {
    if input.eat_token(comparison.symbol) {
      return Expression { at, form: :compare(left, comparison, parse_terms(edit input)) }
    }
  }

  left
}

fn parse_terms(edit input: Scanner) -> Expression {
  at = next_offset(edit input)
  var added: List<Expression> = [parse_product(edit input)], subtracted = List<Expression>()
  loop {
    if input.eat_token("+") {
      added.push(parse_product(edit input))
    } else if input.eat_token("-") {
      subtracted.push(parse_product(edit input))
    } else {
      break
    }
  }

  if added.size + subtracted.size == 1 { return added.remove(0) }
  Expression { at, form: :terms(added, subtracted) }
}

fn parse_product(edit input: Scanner) -> Expression {
  at = next_offset(edit input)
  var factors: List<Expression> = [parse_atom(edit input)], divisors = List<Expression>()
  loop {
    if input.eat_token("*") {
      factors.push(parse_atom(edit input))
    } else if input.eat_token("/") {
      divisors.push(parse_atom(edit input))
    } else {
      break
    }
  }

  if factors.size + divisors.size == 1 { return factors.remove(0) }
  Expression { at, form: :product(factors, divisors) }
}

fn parse_atom(edit input: Scanner) -> Expression {
  at = next_offset(edit input)
  if input.eat("(") {
    inner = parse_expression(edit input)
    expect_symbol(edit input, ")")
    return inner
  }

  if input.peek_byte() is some(first) and first.is_digit() {
    numeral = parse_numeral(edit input)
    return Expression { at, form: :number(numeral.value, numeral.is_percent) }
  }

  name = parse_name(edit input, "a number or a name")
  if not input.eat_token("(") { return Expression { at, form: :name(name) } }
  Expression { at, form: :call(name, parse_arguments(edit input)) }
}

// Staff who leave out the space after one comma may have left it out after another, and then two
// numbers have run together, as in min(a,100,200).
fn parse_arguments(edit input: Scanner) -> List<Expression> {
  opening = copy input
  var arguments: List<Expression> = [parse_expression(edit input)], tight_comma: Size? = none
  while input.eat_token(",") {
    if tight_comma is none and input.peek() is some(next) and not next.is_space() {
      tight_comma = input.offset() - 1
    }

    arguments.push(parse_expression(edit input))
  }

  expect_symbol(edit input, ")")
  if tight_comma is some(at) and has_number_with_comma(opening) {
    message = "put a space after each comma between amounts, since a number here has a comma too"
    fail Mistake { at, message }
  }

  arguments
}

// Looks through the arguments that start here, but not within their own parentheses. It reads the
// text again, since the tree keeps neither parentheses nor commas.
fn has_number_with_comma(opening: Scanner) -> Bool {
  var input = copy opening, depth = 0
  while depth >= 0 and input.skip_to_token() is some(first) {
    if first.is_digit() {
      if parse_numeral(edit input).has_comma and depth == 0 { return true }
    } else if next_word(edit input).is_empty() {
      symbol = input.next()
      if symbol == '(' { depth += 1 } else if symbol == ')' { depth -= 1 }
    }
  }

  false
}

const digits_and_point = ascii_set("0123456789.")

// A number, and how it's written.
data Numeral { at: Size, value: Number, is_percent: Bool, has_comma: Bool }

fn parse_number(edit input: Scanner) -> Number { parse_numeral(edit input).value }

// A comma with a digit right after it belongs to the number, as in 1,000.
fn parse_numeral(edit input: Scanner) -> Numeral {
  at = next_offset(edit input)
  input.skip_while(digits_and_point)
  while input.rest.get(1) is some(next) and next.is_digit() and input.eat(",") {
    input.skip_while(digits_and_point)
  }

  is_percent = input.eat("%")
  written = input.text_since(at)
  has_comma = written.has(',')
  value = number.read(written) catch e {
    hint = if has_comma { " (between two numbers, put a space after the comma)" } else { "" }
    fail Mistake { at, message: "{e.message}{hint}" }
  }

  Numeral { at, value, is_percent, has_comma }
}

const braces = ascii_set(`{}`)

fn parse_label(edit input: Scanner) -> Quoted {
  opening = next_offset(edit input)
  words = parse_words(edit input)
  margin = input.text_since(opening).find_bytes(words) else panic("the words were just read")

  var inside = scan.new(words), mentions = List<Mention>()
  loop {
    _ = inside.eat_until_one_of(braces)
    if inside.is_at_end() { return Quoted { words, mentions } }
    mentions.push(parse_mention(edit inside, opening + margin + inside.offset()))
  }
}

// `inside` has a label's words, and has come to a brace, which is `at` this offset in the file.
fn parse_mention(edit inside: Scanner, at: Size) -> Mention {
  start = inside.offset()
  is_opened = inside.eat(`{`)
  name = inside.eat_chars_while(is_in_word)
  if is_opened and not name.is_empty() and inside.eat(`}`) {
    return Mention { at, name, start, end: inside.offset() }
  }

  _ = inside.eat_until('}')
  _ = inside.eat(`}`)
  message = "`{inside.text_since(start)}` isn't a mention, which is just a name between braces"
  fail Mistake { at, message }
}

fn parse_words(edit input: Scanner) -> Text {
  at = next_offset(edit input)
  if not input.eat("\"") {
    fail Mistake { at, message: "expected some words in double quotes" }
  }

  words = unicode.trim(input.eat_chars_while(c => c != '"' and not c.is_unsafe_to_print()))
  if words.is_empty() {
    fail Mistake { at, message: "expected some words between the quotes" }
  }

  if not input.eat("\"") {
    fail Mistake { at: input.offset(), message: "expected a closing quote" }
  }

  words
}

fn parse_name(edit input: Scanner, expected: Str) -> Text {
  at = next_offset(edit input)
  name = next_word(edit input)
  if name.is_empty() or name[0].is_digit() { fail Mistake { at, message: "expected {expected}" } }
  if keywords.any(keyword => keyword == name) {
    fail Mistake { at, message: "expected {expected}, but `{name}` is a keyword" }
  }

  name
}

fn next_word(edit input: Scanner) -> Text {
  _ = input.skip_to_token()
  input.eat_chars_while(is_in_word)
}

fn is_in_word(c: Char) -> Bool { unicode.is_letter(c) or c is '0'..='9' | '_' }

fn peek_word(input: Scanner) -> Text {
  var ahead = copy input
  next_word(edit ahead)
}

fn eat_word(edit input: Scanner, word: Str) -> Bool {
  var ahead = copy input
  if next_word(edit ahead) != word { return false }
  input = ahead
  true
}

fn expect_word(edit input: Scanner, word: Str) {
  if not eat_word(edit input, word) { fail mistake(edit input, "expected `{word}`") }
}

fn expect_symbol(edit input: Scanner, symbol: Str) {
  if not input.eat_token(symbol) { fail mistake(edit input, "expected `{symbol}`") }
}

// Skips spaces and comments, and returns where the next token starts.
fn next_offset(edit input: Scanner) -> Size {
  _ = input.skip_to_token()
  input.offset()
}

fn mistake(edit input: Scanner, message: Str) -> Mistake {
  Mistake { at: next_offset(edit input), message }
}
