// Sets a sheet out as plain text, 78 columns wide, either blank or filled in.
import unicode
import unicode/wrapping
import ./chart { Chart, Column }
import ./formula { Kind }
import ./number { Number }
import ./sheet { Sheet }
import ./step
import ./wording { Voice }

const page_width = 78
const box_width = 16

pub fn blank(sheet: Sheet) -> Text { page(sheet, none) }

pub fn completed(sheet: Sheet, written: [Number?]) -> Text { page(sheet, written) }

fn page(sheet: Sheet, written: [Number?]?) -> Text {
  voice = Voice(sheet.formula.language)
  var rows = wrap(sheet.formula.title, page_width)
  rows.push("=".repeat(page_width))
  for paragraph in voice.advice(sheet) { rows.append(wrap(paragraph, page_width)) }

  for at in 0..sheet.lines.size {
    rows.push("")
    rows.append(
      line_rows(sheet, voice, at, if written is some(values) { values[at] } else { none })
    )
  }

  for index, chart in sheet.charts {
    rows.push("")
    rows.append(wrap("{voice.say("Tabla", "Chart")} {index + 1}. {chart.title}", page_width))
    rows.append(chart_rows(voice, chart))
  }

  rows.join("\n") + "\n"
}

// A row ends just where the next begins, so an amount with many decimals can't fall between two.
fn chart_rows(voice: Voice, chart: Chart) -> List<Text> {
  edges = cells(chart, :start)[1..]
  var columns: List<List<Text>> = [
    align(voice.say("Desde", "At least"), [voice.say("sin mínimo", "no minimum")] + edges),
    align(
      voice.say("Y menor que", "But less than"),
      edges + [voice.say("sin máximo", "no maximum")],
    ),
  ]

  for column in chart.columns() {
    columns.push(align(voice.heading(chart, column), cells(chart, column)))
  }

  rule = "+{columns.map(column => "-".repeat(unicode.display_width(column[0]) + 2)).join("+")}+"
  var rows: List<Text> = [rule]
  for row in 0..=chart.rows.size {
    rows.push("| {columns.map(column => column[row]).join(" | ")} |")
    if row == 0 or row == chart.rows.size { rows.push(rule) }
  }

  rows
}

// The numbers of a column all have the same decimals, so that their points line up.
fn cells(chart: Chart, column: Column) -> List<Text> {
  places = chart.places(column)
  chart.rows.map(row => number.text(row.cell(column), if places == 1 { 2 } else { places }))
}

fn align(heading: Text, below: [Text]) -> List<Text> {
  column = [heading] + below
  width = column.map(cell => unicode.display_width(cell)).max() else panic("there's a heading")
  column.map(cell => unicode.pad_start(cell, width))
}

// A line has its number on the left, and again beside its box, which is level with its last words.
fn line_rows(sheet: Sheet, voice: Voice, at: Size, value: Number?) -> List<Text> {
  tag = "{at + 1}.".pad_start("{sheet.lines.size}.".size)
  width = page_width - 2 * tag.size - box_width - 6

  line = sheet.lines[at]
  var words = List<Text>()
  if line.label_text() is some(label) {
    is_result = sheet.results.has(at)
    words.append(
      wrap(if is_result { voice.say("RESULTADO: ", "RESULT: ") + label } else { label }, width)
    )
  }

  words.append(wrap(voice.instruction(sheet, at), width))
  edit last = words[words.size - 1]
  last = "{lead_to(last, width)}  {tag} [{box(voice, sheet.formula.nodes[line.node].kind, value)}]"

  if line.jump is some(jump) {
    for direction in voice.directions(sheet, at, jump) {
      for index, row in wrap(direction, page_width - tag.size - 3) {
        words.push("{if index == 0 { ">" } else { " " }} {row}")
      }
    }
  }

  var rows = List<Text>()
  for index, row in words {
    rows.push("{if index == 0 { tag } else { " ".repeat(tag.size) }} {row}")
  }

  rows
}

// Cents are always shown on a line that can have them. Further decimals only if they aren't zero.
fn box(voice: Voice, kind: Kind, value: Number?) -> Text {
  :amount(places) = kind else return unicode.center(
    "{mark(value == step.yes)} {unicode.pad_end(voice.yes(), 3)} {mark(value == step.no)} No",
    box_width,
  )

  amount = value else return "_".repeat(box_width)
  "{number.text(amount, if places == 0 { 0 } else { 2 })} ".pad_start(box_width)
}

table mark(is_marked: Bool) -> Str {
  true  => "(X)"
  false => "( )"
}

// Pads the text with dots, which lead the eye across to the box.
fn lead_to(text: Str, width: Int) -> Text {
  gap = max(width - unicode.display_width(text), 0)
  "{text}{" ".repeat(gap % 2)}{" .".repeat(gap / 2)}"
}

fn wrap(text: Str, width: Int) -> List<Text> {
  wrapping.at_spaces(text, F64(width), word => F64(unicode.display_width(word)))
}
