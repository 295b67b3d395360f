// A taxpayer with a pencil and a calculator. They see only the printed page, in either language,
// and panic at anything that a person couldn't follow.
import ./fraction { Fraction, whole }

// `box` is what's printed between the line's brackets.
pub data Printed {
  label: Text?,
  item: Size?,
  mentioned: Size?,  // the number in a label such as "*4 @12"
  is_result: Bool,
  sentences: List<Text>,
  directions: List<Text>,
  box: Text,
}

// The first of the rows has the headings.
pub data Grid { label: Text?, rows: List<List<Text>> }
pub data Page { lines: List<Printed>, charts: List<Grid> }

// The tests' labels start with *, which tells them from instructions.
pub fn read_page(text: Str) -> Page {
  var page = Page { lines: [], charts: [] }
  for block in text.split_text("\n\n").list()[1..] {
    if block.starts_with("Chart") or block.starts_with("Tabla") {
      rows = block.lines().filter(row => row.starts_with("|"))
      page.charts.push(Grid {
        label: label_in(block),
        rows: rows.map(row => row.trim_chars("|").split('|').map(cell => copy cell.trim())),
      })

      continue
    }

    tag = "{page.lines.size + 1}."
    body = block.trim().strip_prefix(tag) else panic("the lines aren't in order: {block}")
    (words, some(rest)) = body.cut_text("{tag} [") else panic("a line has no box: {block}")
    (box, some(below)) = rest.cut(']') else panic("a box isn't closed: {block}")
    instruction = words.lines().filter(row => not row.has('*')).join(" ")
    page.lines.push(Printed {
      label: label_in(words),
      item: words.cut_text("Item ").1.map(after => numbers_in(after.cut(':').0)[0]),
      mentioned: words.cut('@').1.map(after => numbers_in(after)[0]),
      is_result: words.contains("RESULT"),
      sentences: sentences_of(instruction),
      directions: below.split('>').map(part => part.words().list().join(" "))[1..],
      box: box.trim(),
    })
  }

  page
}

fn label_in(text: Str) -> Text? {
  copy try text.words().first_where(word => word.starts_with("*"))
}

fn sentences_of(text: Str) -> List<Text> {
  spaced = text.words().list().join(" ") + " "
  spaced.split_text(". ")
    .map(sentence => copy sentence.trim())
    .filter(sentence => not sentence.is_empty())
}

fn says(sentence: Str, spanish: Str, english: Str) -> Bool {
  sentence.contains(spanish) or sentence.contains(english)
}

fn numbers_in(sentence: Str) -> List<Size> {
  sentence.words().filter_map(word => Size.of(try word.trim_chars(".").to_int()))
}

// Yes is written as 1, and No as 0.
type Reader { page: read Page, written: List<Fraction?>, figures: List<Fraction> }

// Returns what ends up on each line, or none if the sheet says to stop.
pub fn follow(page: Page, figures: [Fraction]) -> List<Fraction?>? {
  var reader = Reader { page, written: [], figures: figures.reversed() }
  while reader.written.size < page.lines.size {
    line = page.lines[reader.written.size]
    answer = try reader.work_out(line.sentences)
    reader.written.push(answer)
    match line.directions {
      [] => {}
      [only] => reader.go_on(only)
      [if_yes, if_no] => {
        if not says(if_yes, "Sí:", "Yes:") or not if_no.starts_with("No:") {
          panic("which is which?")
        }

        reader.go_on(if is_yes(answer) { if_yes } else { if_no })
      }
      else => panic("there are too many directions")
    }
  }

  if not reader.figures.is_empty() { panic("I was never asked for some of my figures") }
  reader.written
}

// For each line, the lines that whoever writes on it has filled in by then, whichever arrows they
// took. That includes the line itself.
pub fn surely_filled(page: Page) -> Map<Size, Set<Size>> {
  var on_arrival = Map.of_pairs([(Size(0), Set<Size>())]), on_writing = Map<Size, Set<Size>>()
  for at, line in page.lines {
    var done = copy on_arrival[at]
    done.add(at)
    keep_common(edit on_writing, at, done)
    if line.directions.is_empty() { keep_common(edit on_arrival, at + 1, done) }
    for direction in line.directions {
      var filled = copy done
      for sentence in sentences_of(direction) {
        target = numbers_in(sentence).last() else continue
        if says(sentence, "Pase a", "Go to") {
          keep_common(edit on_arrival, target - 1, filled)
        } else {
          filled.add(target - 1)
          keep_common(edit on_writing, target - 1, filled)
        }
      }
    }
  }

  on_writing
}

fn keep_common(edit sets: Map<Size, Set<Size>>, line: Size, filled: Set<Size>) {
  sets[line] = if sets.get(line) is some(known) { known.intersection(filled) } else { filled }
}

fn is_yes(answer: Fraction) -> Bool { answer.compare(whole(1)) == 0 }

fn mark(yes: Bool) -> Fraction {
  whole(if yes { 1 } else { 0 })
}

fn Reader.go_on(edit self, direction: Str) {
  for sentence in sentences_of(direction.cut(':').1 else direction) {
    if says(sentence, "Ya terminó", "You have finished") {
      if @written.size != @page.lines.size { panic("there are lines left") }
      continue
    }

    target = numbers_in(sentence).last() else panic("go where? {sentence}")
    if target <= @written.size { panic("that line is behind me: {sentence}") }
    entry: Fraction? = if says(sentence, "Pase a", "Go to") {
      none
    } else if says(sentence, "esta cantidad", "this amount") {
      @written[@written.size - 1]
    } else {
      @entry(sentence.cut_last(' ').0)
    }

    @written.grow_to(target - 1, none)
    if entry is not none { @written.push(entry) }
  }
}

// What some words say to mark, enter or copy.
fn Reader.entry(self, words: Str) -> Fraction {
  order = words.trim().lower_ascii()
  if order.starts_with("marque sí") or order.starts_with("mark yes") { return mark(true) }
  if order.starts_with("marque no") or order.starts_with("mark no") { return mark(false) }
  @operands(words)[0]
}

fn reads_as_range(sentence: Str) -> Bool {
  [(" entre ", " y "), (" between ", " and ")].any(
    ((opening, link)) => sentence.cut_text(opening).1 is some(rest) and rest.contains(link)
  )
}

// The amounts that a sentence names, in order.
fn Reader.operands(self, sentence: Str) -> List<Fraction> {
  if reads_as_range(sentence) {
    panic("just those, or all that are between them? {sentence}")
  }

  var found = List<Fraction>(), previous = ""
  for word in sentence.words() {
    bare = word.trim_chars(ascii_set(",?"))
    if fraction.parse(bare) is some(value) {
      if previous is "line" | "línea" or says(sentence, "líneas", "lines") {
        line = bare.to_int() else panic("that's no line: {sentence}")
        if line > @written.size { panic("I haven't come to that line: {sentence}") }
        found.push(@written[line - 1] else panic("I skipped that line: {sentence}"))
      } else {
        found.push(value)
      }
    }

    previous = word
  }

  found
}

// What a line that asks for one of the taxpayer's own amounts allows.
pub data Allowed { places: Int, low: Fraction, high: Fraction? }

pub fn allowed_by(sentence: Str) -> Allowed? {
  (what, range) = sentence.cut(',')
  places = match what {
    "Anote un número entero" | "Enter a whole number" => 0
    "Anote la cantidad" | "Enter the amount" => 2
    _ if says(what, "número con hasta", "number with up to") => numbers_in(what)[0]
    else => return none
  }

  words = range else return Allowed { places, low: whole(0), high: none }
  ends = words.words().filter_map(word => fraction.parse(word))
  high: Fraction? = if says(words, "en adelante", "or more") { none } else { ends[1] }
  Allowed { places, low: ends[0], high }
}

fn Reader.work_out(edit self, sentences: [Text]) -> Fraction? {
  first = sentences[0]
  if allowed_by(first) is not none or says(first, "Marque Sí o No", "Mark Yes or No") {
    return @figures.pop() else panic("I have no more figures")
  }

  if says(first, "En la tabla", "In chart") { return @look_up(first, sentences[1]) }
  if first.starts_with("Marque") or first.starts_with("Mark") { return @entry(first) }
  values = @operands(first)
  a = values[0]
  if first.ends_with("?") { return mark(answer(first, values)) }
  if says(first, "Si marcó Sí", "If you marked Yes") {
    orders = sentences.map(sentence => @entry(sentence.cut(',').1 else panic("then what?")))
    return if is_yes(a) { orders[0] } else { orders[1] }
  }

  if says(first, "Multiplique", "Multiply") { return round(a.times(values[1]), sentences[1]) }
  if says(first, "Tome", "Take") { return round(a, sentences[1]) }
  if says(first, "Divida", "Divide") {
    if a.over(values[1]) is some(quotient) { return round(quotient, sentences[1]) }
    warning = sentences.get(2) else panic("I can't divide by 0, and the sheet doesn't warn of it")
    if not says(warning, "es cero, deténgase", "is zero, stop")
        or @operands(warning)[0].compare(whole(0)) != 0 {
      panic("I can't divide by 0")
    }

    return none
  }

  if first.contains("réstele") { return below_zero(a.minus(values[1]), sentences[1..]) }
  if first.starts_with("Subtract") { return below_zero(values[1].minus(a), sentences[1..]) }

  // After "Compare", it's the next sentence that says which to enter.
  wanted = if first.starts_with("Compare") { sentences[1] } else { first }
  var total = copy a
  for value in values[1..] {
    total = if says(first, "Sume", "Add") {
      total.plus(value)
    } else if says(wanted, "cantidad menor", "the small") {
      total.smaller(value)
    } else if says(wanted, "cantidad mayor", "the large") {
      total.larger(value)
    } else {
      panic("I don't understand: {first}")
    }
  }

  total
}

fn below_zero(difference: Fraction, advice: [Text]) -> Fraction {
  if difference.compare(whole(0)) >= 0 { return difference }
  [sentence] = advice else panic("the answer is below zero, and the sheet doesn't say what to do")
  if says(sentence, "anote 0", "enter 0") { return whole(0) }
  if says(sentence, "signo menos", "minus sign") {
    difference
  } else {
    panic("what now? {sentence}")
  }
}

fn answer(question: Str, values: [Fraction]) -> Bool {
  if says(question, "Marcó No", "mark No") { return not is_yes(values[0]) }
  if says(question, "al menos una", "at least one") { return values.any(is_yes) }
  if says(question, "Marcó Sí", "mark Yes") { return values.all(is_yes) }
  match values[0].compare(values[1]) {
    0 => says(question, "igual", "equal")
    1 => says(question, "mayor", "more") or says(question, "diferente", "different")
    else => says(question, "menor", "less") or says(question, "diferente", "different")
  }
}

fn round(value: Fraction, sentence: Str) -> Fraction {
  if says(sentence, "No redondee", "Don't round") { return value }
  way: Round = if says(sentence, "mitad, hacia arriba", "half goes up") {
    :half_up
  } else if says(sentence, "mitad, hacia abajo", "half goes down") {
    :half_down
  } else if says(sentence, "siempre hacia arriba", "Always round up") {
    :up
  } else if says(sentence, "escarte", "rop the") {
    :down
  } else {
    panic("round how? {sentence}")
  }

  value.rounded(numbers_in(sentence).first() else 0, way)
}

fn Reader.look_up(self, find: Str, enter: Str) -> Fraction {
  (which, some(row_of)) = find.cut(',') else panic("look up what? {find}")
  chart = @page.charts[numbers_in(which)[0] - 1].rows
  value = @operands(row_of)[0]
  heading = enter.split('"').get(1) else panic("which column? {enter}")
  column = chart[0].find_where(cell => cell == heading) else panic("there's no column {heading}")
  rows = chart[1..].filter(row => {
    value.compare(fraction.parse(row[0]) else value) >= 0
      and (fraction.parse(row[1]).map(end => value.compare(end) < 0) else true)
  })

  [row] = rows else panic("the amount isn't in exactly one row")
  fraction.of(row[column])
}
