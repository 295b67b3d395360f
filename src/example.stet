// Reads one taxpayer's figures, which are given as NAME=VALUE.
import unicode
import ./formula { Input, allows, allows_all }
import ./number { Number }
import ./step
import ./syntax { Entry, Range }

pub data Refusal { message: Text }

// Returns a value for each input, in order.
pub fn read(inputs: [Input], figures: [Text]) -> List<Number> {
  claim if succeeds { allows_all(inputs, result) }

  var written = Map<Text, Text>()
  for figure in figures {
    (typed_name, some(value)) = figure.cut('=')
      else fail Refusal { message: "expected NAME=VALUE, but got `{figure}`" }
    name = unicode.nfc(typed_name)
    if not inputs.any(input => input.name == name) {
      fail Refusal { message: "the formula has no input called `{name}`" }
    }

    if written.put(name, value) is not none { fail Refusal { message: "`{name}` is given twice" } }
  }

  missing = inputs.filter(input => not written.has(input.name)).map(input => input.name)
  if not missing.is_empty() {
    fail Refusal { message: "no value for {missing.join(", ")}" }
  }

  inputs.map(input => read_value(input.entry, written[input.name]) catch e {
    fail Refusal { message: "{input.name}: {e.message}" }
  })
}

fn read_value(entry: Entry, written: Str) -> Number {
  claim if succeeds { allows(entry, result) }

  if entry is :amount(range) { return read_amount(range, written) }
  match unicode.name_key(written) {
    "yes" | "sí" | "si" => step.yes
    "no" => step.no
    else => fail Refusal { message: "expected yes, sí or no" }
  }
}

fn read_amount(range: Range, written: Str) -> Number {
  claim if succeeds { allows(:amount(range), result) }

  // A percentage is never taken for an amount.
  claim if succeeds and written.ends_with("%") { range.takes_percent }

  // No other number that the input allows is refused or changed.
  claim if not written.starts_with("-")
      and (range.takes_percent or not written.ends_with("%"))
      and number.read(written) returns value
      and allows(:amount(range), value) {
    succeeds and result == value
  }

  if written.starts_with("-") { fail Refusal { message: "an input can't be negative" } }
  if written.ends_with("%") and not range.takes_percent {
    fail Refusal { message: "expected a number with no %" }
  }

  value = number.read(written) catch e { fail Refusal { message: e.message } }
  if number.places_of(value) > range.places {
    fail Refusal { message: "expected at most {range.places.with_noun("decimal", "decimals")}" }
  }

  if value < range.low {
    fail Refusal { message: "expected {number.text(range.low)} or more" }
  }

  if range.high is some(high) and value > high {
    fail Refusal { message: "expected {number.text(high)} or less" }
  }

  value
}
