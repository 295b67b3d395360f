// From a made-up formula to the printed page, and from there by hand to the result.
import random
import ./figures { read_figures }
import ./fraction { Fraction, whole }
import ./helpers { sheet_of }
import ./random_formula { Sample, label_of, statement_of }
import ./reader
import ./sheet { Stopped }
import ./syntax

fn in_box(box: Str) -> Fraction? {
  if box.starts_with("(X)") { return whole(1) }
  if box.contains("(X)") { whole(0) } else { fraction.parse(box) }
}

fn is_same(a: Fraction?, b: Fraction?) -> Bool {
  if a is some(x) and b is some(y) { x.compare(y) == 0 } else { a is none and b is none }
}

fn without_boxes(text: Str) -> List<Text> {
  text.lines().map(row => row.cut('[').0 + (row.cut(']').1 else ""))
}

// The sheet opens with the inputs, and each says just what the formula allows.
fn check_inputs(sample: Sample, paper: reader.Page) {
  for at, figure in sample.figures {
    expect paper.lines[at].label == figure.name.replace("n", "*")
    limits = figure.limits else continue
    allowed = reader.allowed_by(paper.lines[at].sentences[0]) else panic("that's not an input")
    expect allowed.places == limits.places
    expect is_same(allowed.low, fraction.of(limits.low else "0"))
    expect is_same(allowed.high, limits.high.map(high => fraction.of(high)))
  }
}

fn check_chart_labels(sample: Sample, paper: reader.Page) {
  for grid in paper.charts {
    edges = sample.charts[statement_of(grid.label else panic("a chart has no label"))].edges()
    expect grid.rows.size == edges.size + 2
    expect every row, edge in edges { is_same(fraction.parse(grid.rows[row + 2][0]), edge) }
  }
}

// The sheet asks for a good calculator, just below its first advice, if any line needs one.
fn check_calculator(printed: Str, paper: reader.Page) {
  verbs: List<Text> = ["Multiply", "Multiplique", "Divide", "Divida"]
  needs_one = paper.lines.any(line => verbs.any(verb => line.sentences[0].starts_with(verb)))
  advice: Text = if printed.contains("Fill in the lines") {
    "Use a calculator that shows at least 12 digits."
  } else {
    "Use una calculadora que muestre al menos 12 dígitos."
  }

  expect (printed.lines()[3] == advice) == needs_one
  expect printed.contains(advice) == needs_one
}

// A label is only ever beside its own value, and the taxpayer fills in each one that they need.
fn check_labels(sample: Sample, taxpayer: Size, paper: reader.Page, by_hand: [Fraction?]) {
  var filled = Set<Text>()
  for at, line in paper.lines {
    label = line.label else continue
    if by_hand[at] is none { continue }
    place = taxpayer + (line.item else 1) - 1
    expect is_same(by_hand[at], sample.labeled[statement_of(label)].values[place])
    filled.add(label)
  }

  for result in sample.results {
    for statement in result.meets[taxpayer] {
      expect filled.has(label_of(statement)) == sample.labeled.has(statement)
    }
  }
}

fn try_by_hand(sample: Sample) {
  sheet = sheet_of(sample.text)
  printed = blank(sheet)
  expect printed.lines().all(row => row.char_count() <= page_width)
  paper = reader.read_page(printed)
  expect paper.lines.count(line => line.is_result) == sample.results.size
  expect paper.lines.all(line => in_box(line.box) is none)
  check_inputs(sample, paper)
  check_chart_labels(sample, paper)
  check_calculator(printed, paper)

  for taxpayer in sample.taxpayers() {
    given = sample.given_by(taxpayer)
    figures = read_figures(sheet.formula.inputs, given.map(((name, value)) => "{name}={value}"))
    fractions = given.map(((_, value)) => random_formula.figure_value(value))

    // The sheet says to stop just when the formula, read from left to right, divides by zero.
    // Every sum counts, wherever it's used.
    outcome = reader.follow(paper, fractions)
    expect (outcome is none)
      == (sample.results + sample.sums).any(term => term.values[taxpayer] is none)
    by_hand = outcome else {
      expect sheet.fill(figures) fails Stopped { reason: :zero_divisor, .. }
      continue
    }

    for index, at in sheet.results {
      expect paper.lines[at].is_result
        and is_same(by_hand[at], sample.results[index].values[taxpayer])
    }

    check_labels(sample, taxpayer, paper, by_hand)
    filled_in = completed(sheet, sheet.fill(figures))
    expect without_boxes(filled_in) == without_boxes(printed)
    for at, line in reader.read_page(filled_in).lines {
      expect is_same(in_box(line.box), by_hand[at])
    }
  }
}

test "following the printed sheet gives the formula's results, and the completed copy" {
  set_time_limit(120s)
  for seed in 0..1_000 {
    try_by_hand(random_formula.sample(u64(seed), if seed % 2 == 0 { "spanish" } else { "english" }))
  }
}

test "so does following a sheet with groups, which asks for just the items that there are" {
  set_time_limit(120s)
  for seed in 0..1_000 {
    language = if seed % 2 == 0 { "spanish" } else { "english" }
    try_by_hand(random_formula.sample(u64(seed), language, has_groups: true))
  }
}

// Which of the formula's groups has this label, counting from 1.
fn group_of(sample: Sample, label: Str) -> Int? {
  above = sample.text.cut_text("\"{label}\"").0
  groups = above.count("\neach ")
  if groups > above.count("\nend") { groups } else { none }
}

fn can_stand_for(line: reader.Printed, label: Str, from: reader.Printed) -> Bool {
  line.label == label and (line.item is none or line.item == from.item)
}

// Has the label `owner` mention the value that's labeled `named`. `plain` is the sheet without
// that. Returns whether the mention is accepted.
fn try_mention(sample: Sample, plain: Str, owner: Str, named: Str) -> Bool {
  before = reader.read_page(plain)
  owners =
    List.filled_by(before.lines.size, at => Size(at)).filter(at => before.lines[at].label == owner)
  is_in_reach =
    group_of(sample, named) is none or group_of(sample, named) == group_of(sample, owner)

  text = sample.text.replace("\"{owner}\"", "\"{owner} @\{n{statement_of(named)}}\"")
  sheet = sheet_of(text) catch syntax.Mistake(mistake) {
    // Nothing is refused if the arrows alone show that it's safe.
    sure = reader.surely_filled(before)
    expect text[mistake.at - 1] == '@'
    expect not is_in_reach or owners.any(at => {
      not sure[at].any(line => can_stand_for(before.lines[line], named, before.lines[at]))
    })

    return false
  }

  expect is_in_reach
  printed = blank(sheet)
  expect printed.lines().map(row => copy row.cut_text(" @").0) == plain.lines().map(row => copy row)

  paper = reader.read_page(printed)
  copies = sample.taxpayers().filter_map(
    taxpayer => reader.follow(
      paper,
      sample.given_by(taxpayer).map(((_, value)) => random_formula.figure_value(value)),
    )
  )

  for at in owners {
    line = (paper.lines[at].mentioned else panic("the mention is missing")) - 1
    expect line <= at and can_stand_for(paper.lines[line], named, paper.lines[at])
    expect copies.all(by_hand => by_hand[at] is none or by_hand[line] is not none)
  }

  true
}

test "a mention shows its value's line, which whoever writes beside it has filled in" {
  set_time_limit(120s)
  has_groups = each(false, true)
  var rng = random.new(1), accepted = 0, refused = 0
  for seed in 0..300 {
    language = if seed % 2 == 0 { "spanish" } else { "english" }
    sample = random_formula.sample(u64(seed), language, has_groups)
    plain = blank(sheet_of(sample.text))
    labels = reader.read_page(plain).lines.filter_map(line => copy try line.label)
    for _ in 0..6 {
      // Most are of a line a little above, which may well be in a branch or an item.
      owner = rng.below(labels.size)
      named = if rng.below(4) == 0 { rng.below(labels.size) } else { max(owner - rng.below(5), 0) }
      if try_mention(sample, plain, labels[owner], labels[named]) {
        accepted += 1
      } else {
        refused += 1
      }
    }
  }

  expect accepted > 1_000 and refused > 200
}

// Each label mentions its own line.
fn with_own_mentions(text: Str) -> Text {
  text.lines()
    .map(row => {
      name = row.words().get(1) else ""
      row.replace("\"*{name.trim_prefix("n")}\"", "\"*\{{name}}\"")
    })
    .join("\n")
}

test "a damaged file is compiled or refused, and never panics" (
  seed: u64,
  has_groups: Bool,
  has_mentions: Bool,
  position: u16,
  new_byte: u8?,
) {
  var text = random_formula.sample(seed, "spanish", has_groups).text
  if has_mentions { text = with_own_mentions(text) }
  var damaged = text.into_bytes()
  at = Int(position) % damaged.size
  if new_byte is some(byte) { damaged[at] = byte } else { damaged.truncate(at) }
  _ = blank(sheet_of(damaged.utf8_lossy())) catch _ { "" }
}
