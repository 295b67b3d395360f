// What each line says to the taxpayer, in Spanish or in English.
import ./chart { Chart, Column }
import ./formula { Kind }
import ./line { Jump }
import ./number { Number, Rounding }
import ./sheet { Sheet }
import ./step { Comparison, Operand }
import ./syntax { Language, Range }

pub type Voice { language: Language }

pub fn Voice.new(language: Language) -> Voice { Voice { language } }

pub fn Voice.say(self, spanish: Str, english: Str) -> Text {
  match @language {
    :spanish => spanish
    :english => english
  }
}

// The advice at the top of the sheet.
pub fn Voice.advice(self, sheet: Sheet) -> List<Text> {
  var advice: List<Text> = [
    @say(
      "Llene las líneas en orden. Redondee solo donde se indique.",
      "Fill in the lines in order. Round only where a line says to.",
    ),
  ]

  if sheet.lines.any(line => line.step.operation is :multiply(_) | :divide(_)) {
    advice.push(
      @say(
        "Use una calculadora que muestre al menos 12 dígitos.",
        "Use a calculator that shows at least 12 digits.",
      )
    )
  }

  if sheet.lines.any(line => line.jump is not none) {
    advice.push(
      @say(
        "Las flechas (>) indican cómo seguir. Deje en blanco las líneas que salte.",
        "The arrows (>) say how to go on. Leave the lines that you skip blank.",
      )
    )
  }

  if (any at in 0..sheet.lines.size { sheet.warns_of_minus(at) }) {
    advice.push(
      @say(
        "Si anota un signo menos (-), úselo también en la calculadora (tecla +/-). Un número "
          + "negativo es menor que cero. Para redondearlo, redondee sus cifras y conserve el signo.",
        "If you write a minus sign (-), use it on the calculator too (the +/- key). A negative "
          + "number is less than zero. To round one, round its digits and keep its sign.",
      )
    )
  }

  advice
}

pub fn Voice.instruction(self, sheet: Sheet, at: Size) -> Text {
  line = sheet.lines[at]
  operands = line.step.operands
  names = operands.map(operand => @operand(operand))
  kind = sheet.formula.nodes[line.node].kind
  match line.step.operation {
    :input(index) => match sheet.formula.inputs[index].entry {
      :amount(range) if may_be_rate(range) => @entry(range) + @say(
        " Si es un porcentaje, anótelo como decimal: 16% es 0.16.",
        " If it's a percentage, write it as a decimal: 16% is 0.16.",
      )
      :amount(range) => @entry(range)
      :yes_or_no => @say("Marque Sí o No.", "Mark Yes or No.")
    }
    :repeat if kind is :question and operands[0] is :earlier(_) => @answered(@yes(), names[0])
    :repeat => "{@enter(operands[0], kind)}."
    :add => @say("Sume {@list(operands)}.", "Add {@list(operands)}.")
    :subtract if not sheet.warns_of_minus(at) => @subtract(names[0], names[1])
    :subtract => @subtract(names[0], names[1]) + @say(
      " Si da menos de cero, anótelo con signo menos (-).",
      " If the answer is below zero, write it with a minus sign (-).",
    )
    :subtract_or_zero => @subtract(names[0], names[1])
      + @say(" Si da menos de cero, anote 0.", " If the answer is below zero, enter 0.")
    :multiply(rounding) => @say(
      "Multiplique {names[0]} por {names[1]}. ",
      "Multiply {names[0]} by {names[1]}. ",
    )
      + if rounding is some(stated) {
        @rounding(stated)
      } else {
        @say("No redondee.", "Don't round.")
      }
    :divide(rounding) => @say(
      "Divida {names[0]} entre {names[1]}. ",
      "Divide {names[0]} by {names[1]}. ",
    )
      + @rounding(rounding)
      + if sheet.warns_of_zero(at) { @stop_if_zero(names[1]) } else { "" }
    :round(rounding) => @say("Tome {names[0]}. ", "Take {names[0]}. ") + @rounding(rounding)
    :smallest => @pick(operands, "menor", "smaller", "smallest")
    :largest => @pick(operands, "mayor", "larger", "largest")
    :look_up(chart, column) => {
      which = (sheet.charts.find(chart) else panic("it's a line's chart")) + 1
      heading = @heading(chart, column)
      @say(
        "En la tabla {which}, busque el renglón donde cae {names[0]}. Anote el valor de la columna \"{heading}\".",
        "In chart {which}, find the row for {names[0]}. Enter the value in its \"{heading}\" column.",
      )
    }
    :compare(comparison) => @compare(names[0], comparison, names[1])
    :all_yes => @answered(@yes(), @say("cada una de ", "each of ") + @list(operands))
    :any_yes => @answered(@yes(), @say("al menos una de ", "at least one of ") + @list(operands))
    :opposite => @answered("No", names[0])
    :choose => {
      if_yes = in_sentence(@enter(operands[1], kind))
      if_no = in_sentence(@enter(operands[2], kind))
      @say(
        "Si marcó Sí en {names[0]}, {if_yes}. Si marcó No, {if_no}.",
        "If you marked Yes on {names[0]}, {if_yes}. If you marked No, {if_no}.",
      )
    }
  }
}

fn in_sentence(order: Str) -> Text { order[..1].lower_ascii() + order[1..] }

// Where to go after a line that has a jump. A question has a sentence for each answer.
pub fn Voice.directions(self, sheet: Sheet, at: Size, jump: Jump) -> List<Text> {
  var leap = ""
  for offset, entry in jump.entries {
    to = jump.to + offset
    kind = sheet.formula.nodes[sheet.lines[to].node].kind
    what = if entry == :earlier(at) and kind is :amount(_) {
      @say("Copie esta cantidad", "Copy this amount")
    } else {
      @enter(entry, kind)
    }

    onto = if entry is :fixed(_) { "on" } else { "onto" }
    leap += @say("{what} en la línea {to + 1}. ", "{what} {onto} line {to + 1}. ")
  }

  next = jump.to + jump.entries.size
  leap += if next == sheet.lines.size {
    @say("Ya terminó.", "You have finished.")
  } else {
    @go_to(next + 1)
  }

  is_yes = jump.when else return [leap]
  stay = @go_to(at + 2)
  ["{@yes()}: {if is_yes { leap } else { stay }}", "No: {if is_yes { stay } else { leap }}"]
}

fn Voice.go_to(self, line: Int) -> Text { @say("Pase a la línea {line}.", "Go to line {line}.") }

pub fn Voice.heading(self, chart: Chart, column: Column) -> Text {
  match column {
    :start => @say("Límite inferior", "Lower limit")
    :rate => @say("Tasa", "Rate")
    :amount if chart.has_rates => @say("Cuota fija", "Fixed amount")
    :amount => @say("Valor", "Value")
  }
}

pub fn Voice.yes(self) -> Text { @say("Sí", "Yes") }

fn Voice.answered(self, answer: Str, lines: Str) -> Text {
  @say("¿Marcó {answer} en {lines}?", "Did you mark {answer} on {lines}?")
}

fn Voice.compare(self, left: Str, comparison: Comparison, right: Str) -> Text {
  relation = match comparison {
    :less => @say("menor que", "less than")
    :at_most => @say("menor o igual que", "less than or equal to")
    :equal => @say("igual a", "equal to")
    :unequal => @say("diferente de", "different from")
    :at_least => @say("mayor o igual que", "more than or equal to")
    :more => @say("mayor que", "more than")
  }

  @say("¿Es {left} {relation} {right}?", "Is {left} {relation} {right}?")
}

// Nothing but its decimals and its range tells a rate from another number.
fn may_be_rate(range: Range) -> Bool {
  range.measure is :decimals
    and range.places >= 2
    and range.low < number.one
    and if range.high is some(high) { high <= number.one } else { true }
}

fn Voice.entry(self, range: Range) -> Text {
  what = if range.measure is :money {
    @say("Anote la cantidad", "Enter the amount")
  } else if range.places == 0 {
    @say("Anote un número entero", "Enter a whole number")
  } else {
    @say("Anote el número con hasta ", "Enter the number with up to ") + @decimals(range.places)
  }

  low = amount(range.low)
  if range.high is some(high) {
    what + @say(", de {low} a {amount(high)}.", ", from {low} to {amount(high)}.")
  } else if range.low > 0 {
    what + @say(", de {low} en adelante.", ", {low} or more.")
  } else {
    "{what}."
  }
}

fn Voice.enter(self, operand: Operand, kind: Kind) -> Text {
  name = @operand(operand)
  match (kind, operand) {
    (:amount(_), :fixed(_)) => @say("Anote {name}", "Enter {name}")
    (:amount(_), :earlier(_)) => @say("Copie {name}", "Copy {name}")
    (:question, :fixed(value)) if value == step.no => @say("Marque No", "Mark No")
    (:question, :fixed(_)) => @say("Marque Sí", "Mark Yes")
    (:question, :earlier(_)) => @say("Copie la respuesta de {name}", "Copy the answer from {name}")
  }
}

fn Voice.subtract(self, from: Str, taken: Str) -> Text {
  @say("A {from} réstele {taken}.", "Subtract {taken} from {from}.")
}

fn Voice.pick(self, operands: [Operand], spanish: Str, of_two: Str, of_more: Str) -> Text {
  english = if operands.size == 2 { of_two } else { of_more }
  choices = @list(operands)
  @say("Compare {choices}. Anote la cantidad {spanish}.", "Enter the {english} of {choices}.")
}

fn Voice.rounding(self, rounding: Rounding) -> Text {
  whole = rounding.places == 0
  size = if whole { @say("un número entero", "a whole number") } else { @decimals(rounding.places) }
  match rounding.way {
    :half_up => @say(
      "Redondee a {size} (justo a la mitad, hacia arriba).",
      "Round to {size} (exactly half goes up).",
    )
    :half_down => @say(
      "Redondee a {size} (justo a la mitad, hacia abajo).",
      "Round to {size} (exactly half goes down).",
    )
    :up => @say("Redondee siempre hacia arriba a {size}.", "Always round up to {size}.")
    :down if whole => @say("Descarte los decimales.", "Drop the decimals.")
    :down => @say("Conserve {size} y descarte los demás.", "Keep {size} and drop the rest.")
  }
}

fn Voice.decimals(self, count: Int) -> Text {
  @say(count.with_noun("decimal", "decimales"), count.with_noun("decimal", "decimals"))
}

fn Voice.stop_if_zero(self, name: Str) -> Text {
  @say(" Si {name} es cero, deténgase y pida ayuda.", " If {name} is zero, stop and ask for help.")
}

fn Voice.operand(self, operand: Operand) -> Text {
  match operand {
    :fixed(value) => amount(value)
    :earlier(line) => @say("la línea {line + 1}", "line {line + 1}")
  }
}

// A fixed number is called a number here, or "line 4 and 6" would read as two lines.
fn Voice.list(self, operands: [Operand]) -> Text {
  lines = operands.filter_map(operand => if operand is :earlier(line) { line + 1 } else { none })
  if lines.size == operands.size {
    return @say("las líneas ", "lines ") + @join(lines.sorted().map(line => "{line}"))
  }

  @join(operands.map(operand => match operand {
    :fixed(_) => @say("el número ", "the number ") + @operand(operand)
    :earlier(_) => @operand(operand)
  }))
}

fn Voice.join(self, items: [Text]) -> Text {
  last = items.size - 1
  items[..last].join(", ") + @say(" y ", " and ") + items[last]
}

// A fraction has two decimals at least, so that it looks like money: 0.10 and not 0.1.
pub fn amount(value: Number) -> Text {
  number.text(value, if number.places_of(value) == 0 { 0 } else { 2 })
}
