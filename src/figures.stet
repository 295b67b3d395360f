// Reads one taxpayer's figures, which are given as NAME=VALUE, or NAME.2=VALUE for a second item.
import unicode
import ./formula { Input, allows, allows_all, is_asked }
import ./number { Number }
import ./step
import ./syntax { Entry, Range }

pub data Refusal { message: Text }

// Returns a figure for each input, in order.
pub fn read_figures(inputs: [Input], typed: [Text]) -> List<Number> {
  claim if succeeds { allows_all(inputs, result) }

  names = Set.of(inputs.map(input => name_of(input)))
  var written = Map<Text, Text>()
  for figure in typed {
    (typed_name, some(value)) = figure.cut('=')
      else fail Refusal { message: "expected NAME=VALUE, but got `{figure}`" }
    name = unicode.nfc(typed_name)
    if not names.has(name) { fail Refusal { message: why_unknown(inputs, name) } }
    if written.put(name, value) is not none { fail Refusal { message: "`{name}` is given twice" } }
  }

  // The counts say which other figures are wanted, so the inputs outside groups are read first.
  outside = inputs.count(input => input.item is none)
  first = read_part(inputs[..outside], written, [])
  first + read_part(inputs[outside..], written, first)
}

fn name_of(input: Input) -> Text {
  if input.item is some(item) { "{input.name}.{item.number}" } else { input.name }
}

fn why_unknown(inputs: [Input], name: Str) -> Text {
  stem = name.cut('.').0
  last = inputs.last_where(input => input.name == stem)?.item
    else return "the formula has no input called `{name}`"
  "`{name}` needs an item's number from 1 to {last.number}, as in {stem}.1"
}

// `earlier` has the values of the inputs before these.
fn read_part(inputs: [Input], written: Map<Text, Text>, earlier: [Number]) -> List<Number> {
  claim if succeeds { allows_all(inputs, result) }

  var missing = List<Text>()
  for input in inputs {
    name = name_of(input)
    if is_wanted(input, earlier) {
      if not written.has(name) { missing.push(name) }
    } else if written.has(name) {
      fail Refusal { message: "`{name}` is for an item beyond the count" }
    }
  }

  if not missing.is_empty() {
    fail Refusal { message: "no value for {missing.join(", ")}" }
  }

  inputs.map(input => {
    value = written.get(name_of(input)) else return stand_in(input.entry)
    read_value(input.entry, value) catch e {
      fail Refusal { message: "{name_of(input)}: {e.message}" }
    }
  })
}

fn is_wanted(input: Input, earlier: [Number]) -> Bool {
  claim result == is_asked(input, earlier)

  item = input.item else return true
  item.number * number.one <= earlier[item.count]
}

// This holds the place of a figure for an item that the taxpayer doesn't have. No line reads it.
fn stand_in(entry: Entry) -> Number {
  claim allows(entry, result)

  if entry is :amount(range) { range.low } else { step.no }
}

fn read_value(entry: Entry, written: Str) -> Number {
  claim if succeeds { allows(entry, result) }

  if entry is :amount(range) { return read_amount(range, written) }
  match unicode.name_key(written) {
    "yes" | "sí" | "si" => step.yes
    "no" => step.no
    else => fail Refusal { message: "expected yes, sí or no" }
  }
}

fn read_amount(range: Range, written: Str) -> Number {
  claim if succeeds { allows(:amount(range), result) }

  // A percentage is never taken for an amount.
  claim if succeeds and written.ends_with("%") { range.measure is :decimals }

  // No other number that the input allows is refused or changed.
  claim if not written.starts_with("-")
      and (range.measure is :decimals or not written.ends_with("%"))
      and number.read(written) returns value
      and allows(:amount(range), value) {
    succeeds and result == value
  }

  if written.starts_with("-") { fail Refusal { message: "an input can't be negative" } }
  if written.ends_with("%") and range.measure is not :decimals {
    fail Refusal { message: "expected a number with no %" }
  }

  value = number.read(written) catch e { fail Refusal { message: e.message } }
  if number.places_of(value) > range.places {
    fail Refusal { message: "expected at most {range.places.with_noun("decimal", "decimals")}" }
  }

  if value < range.low {
    fail Refusal { message: "expected {number.text(range.low)} or more" }
  }

  if range.high is some(high) and value > high {
    fail Refusal { message: "expected {number.text(high)} or less" }
  }

  value
}
