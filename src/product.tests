// Makes up products, and counts the decimals that each needs when it's multiplied as it's written.
import random
import ./fraction { Fraction }
import ./helpers { formula_of }
import ./lower { lower }
import ./page
import ./reader

// `places` is the most decimals of the product itself, and `widest` the most of any on the way.
data Product { text: Text, value: Fraction, is_fixed: Bool, places: Int, widest: Int = 0 }

const opening = """
  title "*" language english
  input a "*": money input r "*": decimals 4 input s "*": decimals 3 input m "*": whole from 1
  let factor = 1.0423
  result rest "*" = round(a + r + s + m + factor, 2)

  """

const figures: List<Text> = ["1000.78", "0.1088", "2.125", "7"]

fn places_in(value: Fraction) -> Int {
  var places: Size = 0
  while value.rounded(places, :down).compare(value) != 0 { places += 1 }
  places
}

fn factor(text: Str, value: Str, is_fixed: Bool) -> Product {
  Product { text, value: fraction.of(value), is_fixed, places: places_in(fraction.of(value)) }
}

fn any_factor(edit rng: random.Rng) -> Product {
  numbers: List<Text> = ["2", "200", "0.8", "1.25", "1.0424", "0.0002", "0.00005", "0.12345678"]
  match rng.below(8) {
    0 => factor("factor", "1.0423", is_fixed: true)
    1 => factor("1.125%", "0.01125", is_fixed: true)
    2 | 3 | 4 => {
      number = numbers[rng.below(numbers.size)]
      factor(number, number, is_fixed: true)
    }
    else => {
      input = rng.below(4)
      factor("arsm"[input..input + 1], figures[input], is_fixed: false)
    }
  }
}

// A product of fixed numbers is known, so it has just its own decimals.
fn times(a: Product, b: Product) -> Product {
  (value, is_fixed) = (a.value.times(b.value), a.is_fixed and b.is_fixed)
  Product {
    text: "{a.text} * {b.text}",
    value,
    is_fixed,
    places: if is_fixed { places_in(value) } else { a.places + b.places },
    widest: max(max(a.widest, a.places), max(b.widest, b.places)),
  }
}

// The factors in order, with some in parentheses.
fn any_grouping(edit rng: random.Rng, factors: [Product]) -> Product {
  if factors.size == 1 { return factors[0] }
  cut = if rng.below(3) == 0 { 1 + rng.below(factors.size - 1) } else { factors.size - 1 }
  (left, right) = (any_grouping(edit rng, factors[..cut]), any_grouping(edit rng, factors[cut..]))
  if cut == factors.size - 1 { return times(left, right) }
  times(left, Product { ..right, text: "({right.text})" })
}

test "a product is only refused if it needs more than 8 decimals as it's written" {
  set_time_limit(120s)
  var refused = 0, accepted = 0
  for seed in 0..6_000 {
    var rng = random.new(u64(seed))
    factors = List.filled_by(2 + rng.below(4), _ => any_factor(edit rng))
    product = any_grouping(edit rng, factors)

    // Only a product that's rounded at once is spared a line that has all of its decimals.
    (value, exact, is_rounded_at_once) = match rng.below(4) {
      0 => ("{product.text} / m", product.value.over(fraction.of("7")) else panic("7"), false)
      1 => ("{product.text} + 1", product.value.plus(fraction.of("1")), false)
      else => (product.text, product.value, true)
    }

    fits = product.widest <= 8 and (is_rounded_at_once or product.places <= 8)
    formula = formula_of(opening + "result p \"*\" = round({value}, 8)") catch e {
      expect not fits and e.message.contains("more than 8 decimals")
      refused += 1
      continue
    }

    // Following the sheet gives the exact answer, and only its last line rounds.
    sheet = lower(formula)
    paper = reader.read_page(page.blank(sheet))
    by_hand = reader.follow(paper, figures.map(figure => fraction.of(figure)))
      else panic("nothing divides by zero")
    expect by_hand[sheet.results[1]]?.compare(exact.rounded(8, :half_up)) == 0
    expect paper.lines.all(line => {
      line.is_result or not line.sentences.any(sentence => sentence.starts_with("Round"))
    })

    accepted += 1
  }

  expect refused > 500 and accepted > 3_000
}
