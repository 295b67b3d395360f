// Makes up sums, and says from the README's words which of their terms are money or percentages.
import random
import ./helpers { Template, formula_of }

// No term has more than two decimals, so there's nothing else to refuse.
data Term { text: Text, is_money: Bool = false, is_percent: Bool = false }

const opening = """
  title "T"
  input cents "An input may have this name": money
  input w "W": whole input d "D": decimals 2 input q "Q": yes_no input n "N": whole to 2
  chart steps "S" from 0: 1% from 5: 2%
  brackets scale "B" from 0: 0% from 5: 10%

  """

const closing = """

  input a "Declared below": money
  result rest "Uses the rest" = round(if q then a * cents else scale(steps(w + d + n)), 2)
  """

const simple_terms: List<Term> = [
  Term { text: "a", is_money: true },
  Term { text: "cents", is_money: true },
  Term { text: "10%", is_percent: true },
  Term { text: "(0%)", is_percent: true },
  Term { text: "0.10" },
  Term { text: "w" },
  Term { text: "d" },
]

type Maker { rng: random.Rng, statements: List<Text> = [] }

fn Maker.pick(edit self, choices: [Text]) -> Text { choices[@rng.below(choices.size)] }

// A term that has no slip within it.
fn Maker.term(edit self, depth: Int) -> Term {
  if depth <= 0 { return simple_terms[@rng.below(simple_terms.size)] }
  x = @term(depth - 1 - @rng.below(2))
  match @rng.below(10) {
    0 | 1 => @named(x)
    2 => @summed(x)
    3 => {
      way = @pick(["round", "round_half_down", "round_down", "round_up"])
      Term { text: "{way}({x.text}, {@pick(["cents", "pesos", "200%"])})", is_money: x.is_money }
    }
    4 => Term { text: "round(scale({x.text}), 2)", is_money: x.is_money }
    5 => Term { text: "steps({x.text})" }
    6 | 7 => @product(x, depth)
    else => @pair(x, @term(depth - 1))
  }
}

fn Maker.named(edit self, x: Term) -> Term {
  name = "n{@statements.size}"
  declared = @pick(["let {name}", "let {name} \"L\"", "result {name} \"R\""])
  @statements.push("{declared} = {x.text}")
  Term { ..x, text: name }
}

// A sum of x over the items, or of the smaller of x and each item's own money.
fn Maker.summed(edit self, x: Term) -> Term {
  name = "n{@statements.size}"
  has_input = @rng.below(4) == 0
  value = if has_input { "min({name}_own, {x.text}) input {name}_own \"I\": money" } else { x.text }
  @statements.push("each n \"Item\" let {name} = {value} end")
  Term { text: "sum({name})", is_money: x.is_money or has_input }
}

// It's read from left to right.
fn Maker.product(edit self, x: Term, depth: Int) -> Term {
  var text = copy x.text, is_money = x.is_money
  for _ in 0..=@rng.below(2) {
    y = @term(depth - 1 - @rng.below(2))
    if @rng.below(2) == 0 {
      text += " * {y.text}"
      is_money = is_money or y.is_money
    } else {
      text += " / max({y.text}, 1)"
      is_money = is_money and not y.is_money
    }

    if @rng.below(4) == 0 { text = "({text})" }
  }

  Term { text: "round({text}, 2)", is_money }
}

fn Maker.pair(edit self, x: Term, y: Term) -> Term {
  is_money = x.is_money or y.is_money
  text = match @rng.below(4) {
    0 if not is_slip([x, y]) => "({x.text} {@pick(["+", "-"])} {y.text})"
    1 => "(if {@pick(["q", "a > 10%"])} then {x.text} else {y.text})"
    else => "{@pick(["min", "max"])}({x.text}, {y.text})"
  }

  Term { text, is_money }
}

fn is_slip(terms: [Term]) -> Bool {
  terms.any(term => term.is_money) and terms.any(term => term.is_percent)
}

// Each has a place for a sum, at the @.
const settings: List<Text> = [
  `result r "R" = @`,
  `let s "S" = @ result r "R" = s`,
  `result r "R" = 1 - max(0, @)`,
  `result r "R" = round((@) * 2, cents)`,
  `result r "R" = round(a / max(@, 1), cents)`,
  `result r "R" = steps(@)`,
  `result r "R" = if q then @ else 0`,
  `result r "R" = if q then 0 else @`,
  `result r "R" = if q and not @ > 0 then 1 else 0`,
  `result r "R" = q or 0 < @`,
  `each n "Item" let s = @ end result r "R" = sum(s)`,
]

test "a sum is refused just if it has both money and a percentage, wherever it stands" {
  var refused = 0, accepted = 0
  for seed in 0..3_000 {
    var maker = Maker { rng: random.new(u64(seed)) }
    terms = List.filled_by(2 + maker.rng.below(2), _ => maker.term(maker.rng.below(4)))
    setting = maker.pick(settings)
    (before, some(after)) = setting.cut('@') else panic("a setting has an @")

    var text = "{opening}{maker.statements.join("\n")}\n{before}", percentages = List<Int>()
    for index, term in terms {
      if index > 0 { text += maker.pick([" + ", " - "]) }
      if term.is_percent { percentages.push(text.size + term.text.count("(")) }
      text += term.text
    }

    _ = formula_of(text + after + closing) catch e {
      expect is_slip(terms) and e.at == percentages[0] and e.message.contains("multiply instead")
      refused += 1
      continue
    }

    expect not is_slip(terms)
    accepted += 1
  }

  expect refused > 300 and accepted > 1_000
}

const file = Template { opening, closing }

test "other ways to use a percentage are taken as written" {
  value = each(
    "a * (1 - 10%)",
    "a + a * 16%",
    "d + 2%",
    "a - 0.10",
    "1,000 - 10%",
    "a - (10% + 5%)",
    "a - d",
    "a - steps(a)",
    "a - (if q then 10% else 5%)",
    "round(a * a / cents, 2) - 10%",
  )
  expect file.complaint("result r \"R\" = round({value}, 2)") == "no mistake"
}

test "a chart that's named `sum` only makes money if it's brackets, and doesn't hide a group's" {
  (keyword, is_money) = each(("chart", false), ("brackets", true))
  group = keyword + ` sum "S" from 0: 1% each n "Item" input x "X": money let y = sum(x) `
  expect file.complaint(group + "let z = y - 1% end").contains("multiply instead") == is_money
  expect file.complaint(group + "end let z = sum(x) - 1%").contains("multiply instead")
}

test "staff aren't told to round a sum that's refused anyway" {
  expect file.complaint(`result r "R" = a - 1.5%`).contains("multiply instead")
}
