// From a made-up formula to the printed page, and from there by hand to the result.
import ./example
import ./fraction { Fraction, whole }
import ./lower { lower }
import ./random_formula { Sample, label_of, statement_of }
import ./reader
import ./sheet { Stopped }
import ./syntax
import ./translate { translate }

fn in_box(box: Str) -> Fraction? {
  if box.starts_with("(X)") { return whole(1) }
  if box.contains("(X)") { whole(0) } else { fraction.parse(box) }
}

fn is_same(a: Fraction?, b: Fraction?) -> Bool {
  if a is some(x) and b is some(y) { x.compare(y) == 0 } else { a is none and b is none }
}

fn without_boxes(text: Str) -> List<Text> {
  text.lines().map(row => row.cut('[').0 + (row.cut(']').1 else ""))
}

// The sheet opens with the inputs, and each says just what the formula allows.
fn check_inputs(sample: Sample, paper: reader.Page) {
  for at, figure in sample.figures {
    expect paper.lines[at].label == figure.name.replace("n", "*")
    limits = figure.limits else continue
    allowed = reader.allowed_by(paper.lines[at].sentences[0]) else panic("that's not an input")
    expect allowed.places == limits.places
    expect is_same(allowed.low, fraction.of(limits.low else "0"))
    expect is_same(allowed.high, limits.high.map(high => fraction.of(high)))
  }
}

fn check_chart_labels(sample: Sample, paper: reader.Page) {
  for grid in paper.charts {
    edges = sample.charts[statement_of(grid.label else panic("a chart has no label"))].edges()
    expect grid.rows.size == edges.size + 2
    expect every row, edge in edges { is_same(fraction.parse(grid.rows[row + 2][0]), edge) }
  }
}

// A label is only ever beside its own value, and the taxpayer fills in each one that they need.
fn check_labels(sample: Sample, taxpayer: Size, paper: reader.Page, by_hand: [Fraction?]) {
  var filled = Set<Text>()
  for at, line in paper.lines {
    label = line.label else continue
    if by_hand[at] is none { continue }
    place = taxpayer + (line.item else 1) - 1
    expect is_same(by_hand[at], sample.labeled[statement_of(label)].values[place])
    filled.add(label)
  }

  for result in sample.results {
    for statement in result.meets[taxpayer] {
      expect filled.has(label_of(statement)) == sample.labeled.has(statement)
    }
  }
}

fn try_by_hand(sample: Sample) {
  sheet = lower(translate(syntax.parse(sample.text)))
  printed = blank(sheet)
  expect printed.lines().all(row => row.char_count() <= page_width)
  paper = reader.read_page(printed)
  expect paper.lines.count(line => line.is_result) == sample.results.size
  expect paper.lines.all(line => in_box(line.box) is none)
  check_inputs(sample, paper)
  check_chart_labels(sample, paper)

  for taxpayer in sample.taxpayers() {
    given = sample.given_by(taxpayer)
    inputs = example.read(sheet.formula.inputs, given.map(((name, value)) => "{name}={value}"))
    figures = given.map(((_, value)) => random_formula.figure_value(value))

    // The sheet says to stop just when the formula, read from left to right, divides by zero.
    // Every sum counts, wherever it's used.
    outcome = reader.follow(paper, figures)
    expect (outcome is none)
      == (sample.results + sample.sums).any(term => term.values[taxpayer] is none)
    by_hand = outcome else {
      expect sheet.fill(inputs) fails Stopped { reason: :zero_divisor, .. }
      continue
    }

    for index, at in sheet.results {
      expect paper.lines[at].is_result
        and is_same(by_hand[at], sample.results[index].values[taxpayer])
    }

    check_labels(sample, taxpayer, paper, by_hand)
    filled_in = completed(sheet, sheet.fill(inputs))
    expect without_boxes(filled_in) == without_boxes(printed)
    for at, line in reader.read_page(filled_in).lines {
      expect is_same(in_box(line.box), by_hand[at])
    }
  }
}

test "following the printed sheet gives the formula's results, and the completed copy" {
  set_time_limit(120s)
  for seed in 0..1_000 {
    try_by_hand(random_formula.sample(u64(seed), if seed % 2 == 0 { "spanish" } else { "english" }))
  }
}

test "so does following a sheet with groups, which asks for just the items that there are" {
  set_time_limit(120s)
  for seed in 0..1_000 {
    language = if seed % 2 == 0 { "spanish" } else { "english" }
    try_by_hand(random_formula.sample(u64(seed), language, has_groups: true))
  }
}

test "a damaged file is compiled or refused, and never panics" (
  seed: u64,
  has_groups: Bool,
  position: u16,
  new_byte: u8?,
) {
  var damaged = copy random_formula.sample(seed, "spanish", has_groups).text.bytes
  at = Int(position) % damaged.size
  if new_byte is some(byte) { damaged[at] = byte } else { damaged.truncate(at) }
  _ = blank(lower(translate(syntax.parse(damaged.utf8_lossy())))) catch _ { "" }
}
