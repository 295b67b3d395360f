// The simple operations. A formula and a sheet are both lists of steps, so they share this meaning.
import ./chart { Chart, Column }
import ./number { Number, Places, Rounding }

// `earlier` is a position in the same list: a node of the formula, or a line of the sheet.
pub type Operand = fixed(Number) | earlier(Size)

// The positions of the operands that aren't fixed numbers.
pub fn positions(operands: [Operand]) -> List<Size> {
  operands.filter_map(operand => if operand is :earlier(at) { at } else { none })
}

// The answer to a question is kept as a number.
pub const yes = number.one
pub const no = 0

// A symbol comes before any other that it starts with, since the parser tries them in order.
pub table Comparison | symbol: Str {
  at_most            | "<="
  at_least           | ">="
  unequal            | "!="
  less               | "<"
  more               | ">"
  equal              | "="
}

pub type Operation =
  | input(Size)
  | repeat
  | add
  | subtract
  | subtract_or_zero
  | multiply(Rounding?)
  | divide(Rounding)
  | round(Rounding)
  | smallest
  | largest
  | look_up(Chart, Column)
  | compare(Comparison)
  | all_yes
  | any_yes
  | opposite
  | choose  // The operands are a question, the value for yes and the value for no.

pub data Step { operation: Operation, operands: List<Operand> } where operation.takes(operands.size)

pub type Branch = if_yes | if_no

// The branch that the operand at this position is in. Only a choice's two values are in one.
pub fn Step.branch_at(self, position: Int) -> Branch? {
  match (@operation, position) {
    (:choose, 1) => :if_yes
    (:choose, 2) => :if_no
    else => none
  }
}

// The position of the question that a choice asks.
pub fn Step.question(self) -> Size? {
  if self is Step { operation: :choose, operands: [:earlier(asked), ..] } { asked } else { none }
}

pub fn Operation.takes(self, operand_count: Int) -> Bool {
  match self {
    :input(_) => operand_count == 0
    :repeat | :round(_) | :look_up(_, _) | :opposite => operand_count == 1
    :subtract | :subtract_or_zero | :multiply(_) | :divide(_) | :compare(_) => operand_count == 2
    :choose => operand_count == 3
    :add | :smallest | :largest | :all_yes | :any_yes => operand_count >= 2
  }
}

// What an operation gives, in arithmetic that has no limits.
pub spec fn outcome(operation: Operation, values: [Int], figures: [Number]) -> Int {
  a = values.get(0) else 0
  b = values.get(1) else 0
  match operation {
    :input(index) => if index < figures.size { figures[index] } else { 0 }
    :repeat => a
    :add => values.sum()
    :subtract => a - b
    :subtract_or_zero => max(a - b, 0)
    :multiply(none) => a * b / number.one
    :multiply(some(rounding)) => rounded_to(a * b, number.one, rounding)
    :divide(rounding) => rounded_to(a * number.one, b, rounding)
    :round(rounding) => rounded_to(a, 1, rounding)
    :smallest => least(values)
    :largest => greatest(values)
    :look_up(chart, column) => chart.cell_for(a, column, 0)
    :compare(comparison) => answer_to(match comparison {
      :less => a < b
      :at_most => a <= b
      :equal => a == b
      :unequal => a != b
      :at_least => a >= b
      :more => a > b
    })
    :all_yes => answer_to(every value in values { value != no })
    :any_yes => answer_to(any value in values { value != no })
    :opposite => answer_to(a == no)
    :choose => if a != no { b } else { values.get(2) else 0 }
  }
}

// Whether the operands can go in any order.
pub spec fn Operation.is_symmetric(self) -> Bool {
  self is :add | :multiply(_) | :smallest | :largest | :all_yes | :any_yes
}

pub proof fn order_is_ignored(operation: Operation, a: [Int], b: [Int], figures: [Number]) {
  require operation.is_symmetric(),
    is_permutation(a, b),
    operation is not :multiply(_) or a.size == 2
  claim outcome(operation, a, figures) == outcome(operation, b, figures)
}

pub proof fn adds_no_decimals(
  operation: Operation,
  values: [Int],
  figures: [Number],
  places: Places,
) {
  require operation is :add | :subtract | :subtract_or_zero | :smallest | :largest
  require every value in values { value % number.unit(places) == 0 }
  claim outcome(operation, values, figures) % number.unit(places) == 0

  sum_of_multiples(values, number.unit(places))
}

proof fn sum_of_multiples(values: [Int], unit: Int) {
  require unit > 0, every value in values { value % unit == 0 }
  claim values.sum() % unit == 0

  if values.size > 0 { sum_of_multiples(values[1..], unit) }
}

spec fn answer_to(is_true: Bool) -> Int {
  if is_true { yes } else { no }
}

pub spec fn least(values: [Int]) -> Int {
  claim every value in values { result <= value }
  claim values.size == 0 or any value in values { result == value }

  if values.size <= 1 { values.sum() } else { min(values[0], least(values[1..])) }
}

pub spec fn greatest(values: [Int]) -> Int {
  claim every value in values { result >= value }
  claim values.size == 0 or any value in values { result == value }

  if values.size <= 1 { values.sum() } else { max(values[0], greatest(values[1..])) }
}

pub spec fn rounded_to(dividend: Int, divisor: Int, rounding: Rounding) -> Int {
  unit = number.unit(rounding.places)
  number.rounded(dividend, divisor * unit, rounding.way) * unit
}

// The reasons why a step may have no answer.
pub type Stop = zero_divisor | too_large

// Whether an amount has more than 15 digits before the point. The limit is spelled out here, so
// that it doesn't come from the code that it judges.
pub spec fn has_too_many_digits(amount: Int) -> Bool {
  max(amount, -amount) / number.one > 999_999_999_999_999
}

pub fn carry_out(operation: Operation, values: [Number], figures: [Number]) -> Number {
  require operation.takes(values.size)
  claim if succeeds { result == outcome(operation, values, figures) }
  claim (fails :zero_divisor) == (operation is :divide(_) and values[1] == 0)
  claim (fails :too_large) == has_too_many_digits(outcome(operation, values, figures))

  exact: i128 = match operation {
    :input(index) => figures[index]
    :repeat => values[0]
    :add => values.sum()
    :subtract => values[0] - values[1]
    :subtract_or_zero => max(values[0] - values[1], 0)
    :multiply(rounding) => multiply(values[0], values[1], rounding)
    :divide(_) if values[1] == 0 => fail Stop.zero_divisor
    :divide(rounding) => round_to(values[0] * number.one, values[1], rounding)
    :round(rounding) => round_to(values[0], 1, rounding)
    :smallest => values.min() else panic("there are at least two values")
    :largest => values.max() else panic("there are at least two values")
    :look_up(chart, column) => chart.look_up(values[0], column)
    :compare(comparison) => if compare(values[0], comparison, values[1]) { yes } else { no }
    :all_yes => if values.has(no) { no } else { yes }
    :any_yes => if values.all(value => value == no) { no } else { yes }
    :opposite => if values[0] == no { yes } else { no }
    :choose => if values[0] == no { values[2] } else { values[1] }
  }

  Number.of(exact) else fail Stop.too_large
}

pub fn compare(a: Number, comparison: Comparison, b: Number) -> Bool {
  if a < b { return comparison is :less | :at_most | :unequal }
  if a > b { return comparison is :more | :at_least | :unequal }
  comparison is :equal | :at_most | :at_least
}

fn multiply(a: Number, b: Number, rounding: Rounding?) -> i128 {
  // A product is exact unless the formula rounds it.
  claim if succeeds and rounding is none { result * number.one == a * b }
  claim if fails {
    has_too_many_digits(outcome(:multiply(rounding), [a, b], []))
  }

  product = a.checked_mul(b) else fail Stop.too_large
  if not -max_dividend <= product <= max_dividend { fail Stop.too_large }
  if rounding is some(stated) { return round_to(product, number.one, stated) }
  if product % number.one != 0 { panic("a product with too many decimals has to be rounded") }
  product / number.one
}

// This leaves room in an i128 to drop a dividend's sign, and to round it up.
const max_dividend: i128 = 100_000_000_000_000_000_000_000_000_000_000_000_000

fn round_to(dividend: i128, divisor: Number, rounding: Rounding) -> i128 {
  proved require divisor != 0 and -max_dividend <= dividend <= max_dividend
  claim result == rounded_to(dividend, divisor, rounding)
  claim never panics

  unit = number.unit(rounding.places)
  units = number.divide(dividend, divisor * unit, rounding.way)
  prove -max_dividend - unit <= units * unit <= max_dividend + unit
  units * unit
}
