// The check is proved to refuse every wrong sheet. These show what that means, on ways in which a
// layout could slip.
import ./helpers { sheet_of }
import ./line { Jump }
import ./step { Step }

// 0: a   1: a > 9?   2: a * 2   3: + 1, carried to 4   4: a * 3   5: + a
fn right_sheet() -> Sheet {
  sheet_of("""
    title "T" input a "A": money
    result r "R" = (if a > 9 then a * 2 + 1 else a * 3) + a
    """)
}

fn passes(change: fn(edit List<Line>)) -> Bool {
  sheet = right_sheet()
  var lines = copy sheet.lines
  change(edit lines)
  Sheet.checked(sheet.formula, lines, sheet.results) is not none
}

fn sum_with(line: Size) -> Step {
  Step { operation: :add, operands: [:earlier(0), :earlier(line)] }
}

test "the right lines pass" { expect passes((edit lines) => lines[5].step = sum_with(4)) }

test "a line can't use a later line, itself, or one that may be skipped" {
  line = each(Size(2), 3, 5, 6)
  expect not passes((edit lines) => lines[5].step = sum_with(line))
}

test "a line can't work out something else" {
  expect not passes((edit lines) => lines[2].step.operands[1] = :fixed(7))
  expect not passes((edit lines) => lines[5].step.operation = :largest)
}

test "a jump can't be lost, reversed or sent elsewhere" {
  from = each(1, 3)
  expect not passes((edit lines) => lines[from].jump = none)
  expect not passes((edit lines) => lines[1].jump = Jump { when: true, entries: [], to: 4 })
  expect not passes((edit lines) => lines[1].jump = Jump { when: false, entries: [], to: 5 })
  expect not passes((edit lines) => lines[3].jump = Jump {
    when: none,
    entries: [:earlier(2)],
    to: 4,
  })
}

test "each of a jump's entries has to be right, and to have a line" {
  entries = List.filled(each(1..=3), Operand.earlier(3))
  expect passes((edit lines) => lines[3].jump = Jump { when: none, entries, to: 4 })
    == (entries.size == 1)
}

test "a result can't be left off" { expect not passes((edit lines) => lines.truncate(5)) }

test "nobody can be asked for a figure of an item that they may not have" {
  sheet = sheet_of("""
    title "T" input n "N": whole from 1 to 2
    each n "Item" input x "X": money end
    result r "R" = sum(x)
    """)

  // One more line asks everybody for that item's figure.
  item = each(1, 2)
  asking = sheet.lines.first_where(line => line.label_text() == "Item {item}: X")
    else panic("it has a line")
  lines = sheet.lines + [Line { ..asking, reached_if: [], filled_if: [] }]
  expect (Sheet.checked(sheet.formula, lines, sheet.results) is not none) == (item == 1)
}

test "a mention can't stand for another name's line, another item's or none" {
  sheet = sheet_of("""
    title "T" input n "N": whole from 2 to 2
    each n "Item" input x "X": money let y "Y \{x}" = x + 1 end
    result r "R" = sum(y)
    """)

  // 0: n   1: x   2: y   3: x   4: y   5: r
  mentioned: List<Size> = each([], [0], [1], [2], [3], [4], [5], [6], [3, 3])
  var lines = copy sheet.lines
  lines[4].mentioned = mentioned
  expect (Sheet.checked(sheet.formula, lines, sheet.results) is not none) == (mentioned == [3])
}

test "a mention can't stand for the line of a branch that its reader may not take" {
  sheet = sheet_of("""
    title "T" input a "A": money input p "P": yes_no input q "Q": yes_no
    let d "D" = round(9 / a, 2) let y "Y \{d}" = d + 1
    result r "R" = (if p then d + 2 else 0) + (if q then y else 0)
    """)

  from = sheet.lines.find_where(line => not line.mentioned.is_empty()) else panic("y has a line")
  other = sheet.lines.find_where(line => line.label_text() == "D") else panic("d has two")
  var lines = copy sheet.lines
  lines[from].mentioned = [other]
  expect Sheet.checked(sheet.formula, lines, sheet.results) is none
}

test "a line can't be marked as skipped by someone who fills it in" {
  expect not passes((edit lines) => lines[1].filled_if = lines[2].filled_if)
}
