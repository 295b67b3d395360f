// Makes up formulas, along with what each should come to for a few taxpayers. The values follow the
// README's words, in exact fractions, and call nothing of the program's.
import random
import ./fraction { Fraction, whole }
import ./random_chart { Style, Table }

pub const taxpayers = 6
const amount_inputs = 3

// In a formula with groups, each taxpayer takes this many of those places: one for each item. Their
// values outside groups are the same in each.
const most_items = 3

// `values` has one for each taxpayer: none if it divides by zero, and 1 or 0 for yes or no. `needs`
// has the positions of the statements that the text names. `meets` has, for each taxpayer, the ones
// that aren't only in a branch, or a part of a condition, that they may skip.
pub data Term {
  text: Text,
  places: Int,
  values: List<Fraction?>,
  needs: Set<Size> = Set(),
  meets: List<Set<Size>> = List.filled(taxpayers, Set<Size>()),
  has_division: Bool = false,
}

// What an input allows, as its formula declares it.
pub data Limits { places: Int, low: Text? = none, high: Text? = none }

// A yes-or-no input has no limits.
pub data Figure { name: Text, limits: Limits?, written: List<Text> }

pub data Group { count: Figure, figures: List<Figure> }

// `labeled` has the values that have a label, and `charts` the charts, by their statements'
// positions.
pub data Sample {
  text: Text,
  figures: List<Figure>,
  results: List<Term>,
  labeled: Map<Size, Term>,
  charts: List<Table>,
  places_each: Int,
  groups: List<Group>,
  sums: List<Term>,
}

// The first place of each taxpayer.
pub fn Sample.taxpayers(self) -> List<Size> {
  List.filled_by(taxpayers / @places_each, at => Size(at * @places_each))
}

// A taxpayer's names and figures, in the order that the sheet should ask for them.
pub fn Sample.given_by(self, taxpayer: Size) -> List<(Text, Text)> {
  var given = List<(Text, Text)>()
  for figure in @figures { given.push((figure.name, figure.written[taxpayer])) }
  for group in @groups {
    for item in 0..items_of(group.count, taxpayer) {
      for figure in group.figures {
        given.push(("{figure.name}.{item + 1}", figure.written[taxpayer + item]))
      }
    }
  }

  given
}

fn items_of(count: Figure, taxpayer: Int) -> Int {
  count.written[taxpayer].to_int() else panic("a count is whole")
}

// Each statement has its own label. The * tells it from an instruction.
pub fn label_of(statement: Size) -> Text { "*{statement}" }

pub fn statement_of(label: Str) -> Size {
  Size(label.trim_prefix("*").to_int() else panic("no statement has the label {label}"))
}

// With so few, amounts often tie with each other and with a chart's edges.
const numbers: List<Text> = ["0", "0", "0.01", "0.5", "1", "2.25", "3", "99.99", "100", "1,000.05"]
const rates: List<Text> = ["0.16", "0.0192", "0.5", "1.125"]

// These are in rising order. An input gets the ones that have no more decimals than it allows.
const figure_choices: List<Text> = [
  "0", "0", "0", "0.00000005", "0.005", "0.01", "0.1234567", "0.5", "1", "1.0172", "2.25",
  "2.500001", "3", "12.99995", "99.99", "100", "1,000.05",
]

fn places_in(number: Str) -> Int { (number.cut('.').1 else "").size }

// The charts are the first statements.
type Maker {
  rng: random.Rng,
  statements: List<Text> = [],
  labeled: Map<Size, Term> = Map(),
  charts: List<Table> = [],
  amounts: List<Term> = [],
  questions: List<Term> = [],
  places_alike: Int,  // how many places in a row get the same figure
  sums: Map<Size, Term> = Map(),
}

pub fn sample(seed: u64, language: Str, has_groups: Bool = false) -> Sample {
  places_each = if has_groups { most_items } else { 1 }
  var maker = Maker { rng: random.new(seed), places_alike: places_each }
  for style in Style.all {
    chart = random_chart.make(edit maker.rng, style)
    at = maker.statements.size
    maker.statements.push(chart.statement("n{at}", label_of(at)))
    maker.charts.push(chart)
  }

  var figures: List<Figure> = [
    maker.amount_input(2),
    maker.amount_input(maker.rng.below(3)),
    maker.amount_input(maker.rng.below(9)),
    maker.input("yes_no", none, ["yes", "no"]),
  ]

  groups = if has_groups { maker.groups() } else { List<Group>() }
  for group in groups { _ = figures.push_unique(group.count) }
  maker.add_terms(fewer_than: if has_groups { 3 } else { 7 })

  var results = List<Term>(), needs = Set<Size>()
  for _ in 0..=maker.rng.below(2) {
    result = maker.name(maker.result(), "result", has_label: true)
    needs.add_all(result.needs)
    results.push(result)
  }

  statements = needs.keys().sorted().map(at => maker.statements[at])
  Sample {
    text: "title \"*\" language {language}\n{statements.join("\n")}",
    figures: declared(figures, statements),
    results,
    labeled: maker.labeled,
    charts: maker.charts,
    places_each,
    groups: groups.map(group => Group { ..group, figures: declared(group.figures, statements) }),
    sums: needs.keys().filter_map(at => copy try maker.sums.get(at)),
  }
}

fn declared(figures: [Figure], statements: [Text]) -> List<Figure> {
  figures.filter(figure => statements.any(text => text.starts_with("input {figure.name} ")))
}

// Later terms are built from earlier ones, by name or written out again, so much is shared.
fn Maker.add_terms(edit self, fewer_than: Int) {
  for _ in 0..@rng.below(fewer_than) {
    @amounts.push(@maybe_name(@amount(2)))
    @questions.push(@maybe_name(@question(1)))
  }
}

// One or two counts, with one or two groups each.
fn Maker.groups(edit self) -> List<Group> {
  var groups = List<Group>()
  for _ in 0..=@rng.below(2) {
    high = min(1 + @rng.below(5), most_items)
    low = if @rng.below(2) == 0 { 0 } else { @rng.below(high + 1) }
    count = @input(
      "whole from {low} to {high}",
      Limits { places: 0, low: "{low}", high: "{high}" },
      List.filled_by(high - low + 1, more => "{low + more}"),
    )

    needs = copy @amounts[@amounts.size - 1].needs
    for _ in 0..=@rng.below(2) {
      @add_terms(fewer_than: 3)
      groups.push(@group(count, needs))
    }
  }

  groups
}

// `needs` has the count's statement.
fn Maker.group(edit self, count: Figure, take needs: Set<Size>) -> Group {
  (amounts, questions) = (@amounts.size, @questions.size)
  needs.add(@statements.size)
  @statements.push("each {count.name} \"Item\"")

  @places_alike = 1
  figures: List<Figure> = [
    @amount_input(2),
    @amount_input(@rng.below(5)),
    @input("yes_no", none, ["yes", "no"]),
  ]
  @places_alike = most_items

  var named = copy @amounts[amounts..]
  @favor(named)
  @add_terms(fewer_than: 3)
  for _ in 0..2 + @rng.below(3) {
    term = @name(@amount(@rng.below(3)), "let", has_label: @rng.below(2) == 0)
    @amounts.push(term)
    named.push(term)
  }

  needs.add(@statements.size)
  @statements.push("end")
  @amounts.truncate(amounts)
  @questions.truncate(questions)
  @favor(named.map(term => @sum(term, count, needs)))
  Group { count, figures }
}

// Makes these amounts likelier to be picked than those before them.
fn Maker.favor(edit self, terms: [Term]) {
  for _ in 0..3 { @amounts.extend(terms) }
}

// A sum gets an empty statement, which shows whether the results name it.
fn Maker.sum(edit self, term: Term, count: Figure, group_needs: Set<Size>) -> Term {
  var sum = Term {
    text: "sum({term.text})",
    places: term.places,
    values: [],
    needs: term.needs.union(group_needs),
  }

  for at in 0..taxpayers {
    first = at - at % most_items
    var total: Fraction? = whole(0)
    for item in first..first + items_of(count, at) {
      total = if total is some(x) and term.values[item] is some(y) { x.plus(y) } else { none }
      sum.meets[at].add_all(term.meets[item])
    }

    sum.values.push(total)
  }

  sum.needs.add(@statements.size)
  @sums[@statements.size] = sum
  @statements.push("")
  sum
}

// The ends of a range are among the choices, so taxpayers often land on them.
fn Maker.amount_input(edit self, places: Int) -> Figure {
  var choices = figure_choices.filter(number => places_in(number) <= places)
  var limits = Limits { places }
  var kind: Text = match places {
    0 => "whole"
    2 => "money"
    else => "decimals {places}"
  }

  if @rng.below(3) == 0 {
    choices.remove_range(0, @rng.below(choices.size - 1))
    limits.low = choices[0]
    kind += " from {choices[0]}"
  }

  if @rng.below(4) == 0 {
    choices.truncate(2 + @rng.below(choices.size - 1))
    limits.high = choices[choices.size - 1]
    kind += " to {choices[choices.size - 1]}"
  }

  @input(kind, limits, choices)
}

fn Maker.input(edit self, kind: Str, limits: Limits?, choices: [Text]) -> Figure {
  at = @statements.size
  name = "n{at}"
  drawn = List.filled_by(taxpayers, _ => @rng.below(choices.size))
  written = List.filled_by(taxpayers, place => choices[drawn[place - place % @places_alike]])
  term = Term {
    text: name,
    places: limits?.places else 0,
    values: written.map(text => some(figure_value(text))),
    needs: Set.of([at]),
  }

  if limits is none { @questions.push(term) } else { @amounts.push(term) }
  @statements.push("input {name} \"{label_of(at)}\": {kind}")
  @labeled[at] = term
  Figure { name, limits, written }
}

pub fn figure_value(text: Str) -> Fraction { fraction.parse(text) else truth(text == "yes") }

fn truth(is_true: Bool) -> Fraction {
  whole(if is_true { 1 } else { 0 })
}

fn is_yes(value: Fraction) -> Bool { value.compare(whole(0)) != 0 }

fn Maker.name(edit self, term: Term, keyword: Str, has_label: Bool) -> Term {
  at = @statements.size
  label: Text = if has_label { "\"{label_of(at)}\"" } else { "" }
  if has_label { @labeled[at] = term }
  @statements.push("{keyword} n{at} {label} = {term.text}")
  own = Set.of([Size(at)])
  meets = term.meets.map(met => met.union(own))
  Term { ..term, text: "n{at}", needs: term.needs.union(own), meets }
}

fn Maker.maybe_name(edit self, term: Term) -> Term {
  match @rng.below(3) {
    0 if term.text.size < 200 => term
    1 => @name(term, "let", has_label: false)
    else => @name(term, "let", has_label: true)
  }
}

// A result can only have fractions of a cent if it ends by rounding to them.
fn Maker.result(edit self) -> Term {
  match @rng.below(8) {
    0 => @question(2)
    1 => @round(@amount(3), @rng.below(9))
    2 | 3 => @within(@amount(3), 2)
    else => @round(@amount(3), 2)
  }
}

fn Maker.pick(edit self, terms: [Term]) -> Term { terms[@rng.below(terms.size)] }

fn Maker.fixed(edit self, choices: [Text], places: Int) -> Term {
  text = choices[@rng.below(choices.size)]
  Term { text, places, values: List.filled(taxpayers, fraction.parse(text)) }
}

fn joined(
  text: Str,
  places: Int,
  a: Term,
  b: Term,
  value: fn(Fraction, Fraction) -> Fraction?,
) -> Term {
  values = List.filled_by(taxpayers, at => value(try a.values[at], try b.values[at]))
  meets = List.filled_by(taxpayers, at => a.meets[at].union(b.meets[at]))
  has_division = a.has_division or b.has_division
  Term { text, places, values, needs: a.needs.union(b.needs), meets, has_division }
}

// Its values stay small enough to be multiplied by another, and it has at most 8 decimals.
fn Maker.amount(edit self, depth: Int) -> Term {
  if depth <= 0 {
    return if @rng.below(4) == 0 { @fixed(numbers, 2) } else { @pick(@amounts) }
  }

  term = @operation(@amount(depth - 1 - @rng.below(2)), @amount(depth - 1 - @rng.below(2)), depth)
  is_huge = term.values.any(value => value is some(x) and x.times(x).compare(whole(1 << 40)) > 0)
  if is_huge {
    @amount(0)
  } else {
    @within(term, if @rng.below(2) == 0 { 4 } else { 8 })
  }
}

// Rounds the term if it can have more decimals than this.
fn Maker.within(edit self, term: Term, places: Size) -> Term {
  if term.places > places { @round(term, @rng.below(places + 1)) } else { term }
}

fn enclosed(term: Term) -> Term { Term { ..term, text: "({term.text})" } }

fn plus(a: Term, b: Term) -> Term {
  joined("{a.text} + {b.text}", max(a.places, b.places), a, b, (x, y) => x.plus(y))
}

fn minus(a: Term, b: Term) -> Term {
  joined("{a.text} - {b.text}", max(a.places, b.places), a, b, (x, y) => x.minus(y))
}

// A quotient's decimals may never end.
fn over(a: Term, b: Term) -> Term {
  Term { ..joined("{a.text} / {b.text}", 99, a, b, (x, y) => x.over(y)), has_division: true }
}

fn times(a: Term, b: Term) -> Term {
  joined("({a.text} * {b.text})", a.places + b.places, a, b, (x, y) => x.times(y))
}

fn Maker.operation(edit self, a: Term, b: Term, depth: Int) -> Term {
  match @rng.below(20) {
    0 => enclosed(plus(a, b))
    1 => enclosed(minus(a, b))
    2 => joined(
      "max({a.text} - {b.text} - 1, 0)",
      max(a.places, b.places),
      a,
      b,
      (x, y) => x.minus(y).minus(whole(1)).larger(whole(0)),
    )
    3 | 4 => @extreme(a, b)
    5 => times(a, @within(b, 8 - a.places))
    6 => times(@within(a, 4), @fixed(rates, 4))
    7 | 8 => @quotient(a, b)
    9 => @look_up(@within(a, 8 - random_chart.rate_places))
    10 => {
      choice(
        if @rng.below(2) == 0 { @compare(a, b) } else { @compare(b, a) },
        minus(a, b),
        @amount(0),
      )
    }
    11 => @long_sum(a, b)

    // A product can have more decimals than a line holds, as long as it's rounded at once.
    12 => times(a, @amounts[@rng.below(amount_inputs)])

    // So can a branch, if the whole choice is rounded.
    13 => choice(@question(depth - 1), @operation(a, b, depth - 1), @amount(0))
    14 => choice(@question(depth - 1), @amount(0), @operation(a, b, depth - 1))
    15 | 16 => @guarded_quotient(a, b)
    else => choice(@question(depth - 1), a, b)
  }
}

// A division under a condition on its divisor, which may or may not keep a zero from it. The
// condition may go on to ask about the quotient.
fn Maker.guarded_quotient(edit self, a: Term, b: Term) -> Term {
  limit = @fixed(["0", "0", "1"], 0)
  var question = if @rng.below(2) == 0 { @compare(b, limit) } else { @compare(limit, b) }
  (quotient, other) = (@quotient(a, b), @amount(0))
  if @rng.below(3) == 0 {
    later = @compare(@round(quotient, 2), @amount(0))
    question = if @rng.below(2) == 0 { both(question, later) } else { either(question, later) }
  }

  if @rng.below(2) == 0 {
    choice(question, quotient, other)
  } else {
    choice(question, other, quotient)
  }
}

// A min or a max of up to four amounts, in any order. A difference and a zero are often among them.
fn Maker.extreme(edit self, a: Term, b: Term) -> Term {
  var parts: List<Term> = if @rng.below(2) == 0 { [a, b] } else { [minus(a, b), @fixed(["0"], 0)] }
  for _ in 0..@rng.below(3) {
    parts.push(if @rng.below(2) == 0 { @fixed(numbers, 2) } else { @amount(0) })
  }

  @rng.shuffle(edit parts)
  is_min = @rng.below(2) == 0
  var all = copy parts[0]
  for part in parts[1..] {
    all = joined(
      "{all.text}, {part.text}",
      max(all.places, part.places),
      all,
      part,
      (x, y) => if is_min { x.smaller(y) } else { x.larger(y) },
    )
  }

  Term { ..all, text: "{if is_min { "min" } else { "max" }}({all.text})" }
}

// Three amounts or more, with no parentheses between them.
fn Maker.long_sum(edit self, a: Term, b: Term) -> Term {
  var total = copy a
  for part in [b] + List.filled_by(1 + @rng.below(3), _ => @amount(0)) {
    total = if @rng.below(2) == 0 { plus(total, part) } else { minus(total, part) }
  }

  enclosed(total)
}

// One divisor or two, and perhaps another factor, grouped in several ways.
fn Maker.quotient(edit self, a: Term, b: Term) -> Term {
  c = @within(@amount(0), 8 - max(a.places, b.places))

  // A divisor that's always zero may be a fixed number, which the program refuses.
  if is_always_zero(b) or is_always_zero(c) { return a }
  match @rng.below(7) {
    0 => enclosed(over(a, b))
    1 => times(over(a, b), @fixed(["3"], 0))
    2 => times(c, enclosed(over(a, b)))
    3 => enclosed(over(over(a, b), c))
    4 => enclosed(over(enclosed(over(a, b)), c))
    5 => enclosed(over(a, times(b, c)))
    else => times(enclosed(over(a, b)), enclosed(over(@fixed(["3"], 0), c)))
  }
}

fn is_always_zero(term: Term) -> Bool {
  term.values.all(value => value is some(x) and not is_yes(x))
}

fn Maker.look_up(edit self, base: Term) -> Term {
  at = @rng.below(@charts.size)
  places = max(base.places, random_chart.start_places) + random_chart.rate_places
  term = joined("n{at}({base.text})", places, base, base, (x, _) => @charts[at].value(x))
  Term { ..term, needs: term.needs.union(Set.of([Size(at)])) }
}

fn choice(question: Term, a: Term, b: Term) -> Term {
  Term {
    text: "(if {question.text} then {a.text} else {b.text})",
    places: max(a.places, b.places),
    values: List.filled_by(taxpayers, at => if is_yes(try question.values[at]) {
      a.values[at]
    } else {
      b.values[at]
    }),
    needs: question.needs.union(a.needs).union(b.needs),
    meets: List.filled_by(taxpayers, at => {
      takes_a = question.values[at] is some(answer) and is_yes(answer)
      question.meets[at].union(if takes_a { a.meets[at] } else { b.meets[at] })
    }),
    has_division: question.has_division or a.has_division or b.has_division,
  }
}

fn Maker.round(edit self, term: Term, places: Size) -> Term {
  ways: List<(Text, Round)> = [
    ("round", :half_up),
    ("round_half_down", :half_down),
    ("round_down", :down),
    ("round_up", :up),
  ]
  (name, way) = ways[@rng.below(ways.size)]
  to: Text = match (places, @rng.below(2)) {
    (0, 0) => "pesos"
    (2, 0) => "cents"
    else => "{places}"
  }

  joined("{name}({term.text}, {to})", places, term, term, (x, _) => x.rounded(places, way))
}

fn Maker.question(edit self, depth: Int) -> Term {
  if @rng.below(2) == 0 { return @pick(@questions) }
  if depth > 0 and @rng.below(4) == 0 { return @question_with_quotients() }
  if depth <= 0 or @rng.below(2) == 0 { return @compare(@amount(depth), @amount(0)) }
  a = @question(depth - 1)
  b = @question(depth - 1)
  c = @question(0)
  enclosed(match @rng.below(7) {
    0 => both(a, b)
    1 => either(a, b)
    2 => both(both(a, b), c)
    3 => either(either(a, b), c)
    4 => either(a, both(opposite(b), c))
    else => opposite(a)
  })
}

// An `and` or an `or` of up to five parts, in any order. Some divide, and some test the divisor.
fn Maker.question_with_quotients(edit self) -> Term {
  divisor = @pick(@amounts)
  parts = List.filled_by(2 + @rng.below(4), _ => {
    part = @maybe_name(match @rng.below(5) {
      0 | 1 => @compare(divisor, @fixed(["0", "0", "1"], 0))
      2 | 3 => @compare(@maybe_name(@round(@quotient(@amount(0), divisor), 2)), @amount(0))
      else => @pick(@questions)
    })

    if @rng.below(4) == 0 { opposite(part) } else { part }
  })

  is_and = @rng.below(2) == 0
  var all = copy parts[0]
  for part in parts[1..] {
    all = if is_and { both(all, part) } else { either(all, part) }
  }

  enclosed(all)
}

fn both(a: Term, b: Term) -> Term { in_turn(a, "and", b, settled_by: false) }

fn either(a: Term, b: Term) -> Term { in_turn(a, "or", b, settled_by: true) }

// Reads from left to right, and no further than the part that settles the answer. If nothing
// divides, the taxpayer still fills in every part.
fn in_turn(a: Term, word: Str, b: Term, settled_by: Bool) -> Term {
  var term = joined("{a.text} {word} {b.text}", 0, a, b, (_, y) => copy y)
  for at, value in a.values {
    if value is some(answer) and is_yes(answer) == settled_by {
      term.values[at] = answer
      if term.has_division { term.meets[at] = a.meets[at] }
    }
  }

  term
}

fn opposite(a: Term) -> Term {
  joined("not {a.text}", 0, a, a, (x, _) => truth(not is_yes(x)))
}

fn Maker.compare(edit self, a: Term, b: Term) -> Term {
  symbols: List<(Text, List<Int>)> = [
    ("<", [-1]),
    ("<=", [-1, 0]),
    ("=", [0]),
    ("!=", [-1, 1]),
    (">=", [0, 1]),
    (">", [1]),
  ]
  (symbol, signs) = symbols[@rng.below(symbols.size)]
  joined("({a.text} {symbol} {b.text})", 0, a, b, (x, y) => truth(signs.has(x.compare(y))))
}
