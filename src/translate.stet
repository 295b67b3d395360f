// Turns a file's tree into a formula. This is where names are looked up, and a formula is refused
// if it leaves its rounding unstated.
part proofs/translate

import ./chart { Chart, Column, Row }
import ./formula {
  Formula, Group, Heading, Input, Item, ItemNumber, Label, Opening, Sum, allows_all,
}
import ./graph { Case, Factor, Graph, SharedLabels }
import ./meaning { Scope }
import ./mention
import ./money
import ./number { Number, Places, Rounding }
import ./ratio { Ratio }
import ./step { Comparison, Operand, Operation }
import ./syntax { Expression, Mistake, Range, Source, Statement, Table, Tier, rounding_way }

type Named =
  | value(Operand)
  | chart(Chart)
  | grouped(sum: Size?)  // a name in a group that has ended. A question has no sum.

type Binding { at: Size, named: Named }

type Translator {
  graph: Graph = Graph(),
  names: Map<Text, Binding> = Map(),
  used: Set<Text> = Set(),
  groups: List<Group> = [],
  in_later_groups: Set<Text>,
}
  claim every method {
    every case: Case {
      if @graph.leads_to(case) { (old @graph).leads_to(case) }
    }
  }

// The graph can lead to this case, in which each name has the meaning that the scope gives it.
spec fn Translator.is_in(self, case: Case, scope: Scope) -> Bool {
  @graph.leads_to(case) and agree(@names, case, scope)
}

pub fn translate(source: Source) -> Formula {
  claim if succeeds {
    result.inputs == meaning.inputs(source.statements, source.statements.size)
  }

  // The steps give each result exactly as it's written, for any figures that the inputs allow.
  claim every figures: List<Number> {
    if succeeds and allows_all(result.inputs, figures) {
      ratio.are_same(
        result.results.map(node => result.value(node, figures)),
        meaning.results(source, figures),
      )
    }
  }

  // This comes first, or staff would be told to round a - 1.5% before they're told not to write it.
  money.check_percentages(source.statements)

  var translator = Translator { in_later_groups: names_in_groups(source.statements) }

  // These inputs get their nodes first, so that the sheet opens with the taxpayer's own figures.
  translator.declare_inputs(source.statements, heading: none)
  results = translator.define_all(source.statements)
  if results.is_empty() { fail Mistake { at: 0, message: "the formula has no result" } }

  // A deduction that was declared and then forgotten would make every sheet wrong.
  for name, binding in translator.names {
    if not translator.used.has(name) {
      fail Mistake { at: binding.at, message: "`{name}` is never used" }
    }
  }

  mention.check_names(source.statements)
  Formula {
    title: source.title,
    language: source.language,
    inputs: translator.graph.inputs,
    nodes: translator.graph.nodes,
    groups: translator.groups,
    results,
  }
}

fn names_in_groups(statements: [Statement]) -> Set<Text> {
  var names = Set<Text>()
  for statement in statements {
    if statement.content is :group(body) { names.extend(body.map(inner => inner.name)) }
  }

  names
}

fn Translator.declare_inputs(edit self, statements: [Statement], heading: Heading?) {
  spec first = (old @graph).inputs.size
  claim if succeeds {
    @graph.inputs == (old @graph).inputs + meaning.declared(statements, heading?.item)
  }

  claim every case: Case, scope: Scope {
    if succeeds and @graph.leads_to(case) and agree(old @names, case, scope) {
      agree(@names, case, meaning.input_scope(statements, first, case.figures, scope))
    }
  }

  for done, statement in statements {
    invariant @graph.inputs
      == (old @graph).inputs + meaning.declared(statements[..done], heading?.item)
    invariant every case: Case {
      if @graph.leads_to(case) { (old @graph).leads_to(case) }
    }

    invariant every case: Case, scope: Scope {
      if @graph.leads_to(case) and agree(old @names, case, scope) {
        agree(@names, case, meaning.input_scope(statements[..done], first, case.figures, scope))
      }
    }

    :input(entry) = statement.content else continue
    label = label_of(statement, heading)
    operand = @graph.add_input(Input { name: statement.name, entry, item: heading?.item }, label)
    @bind(statement, :value(operand))
  }
}

fn label_of(statement: Statement, heading: Heading? = none) -> Frozen<Label>? {
  Frozen.of(Label { name: statement.name, heading, quoted: try statement.label })
}

// Returns the nodes of the results.
fn Translator.define_all(edit self, statements: [Statement]) -> List<Size> {
  proved require @graph.inputs == meaning.inputs(statements, 0)
  claim if succeeds { @graph.inputs == meaning.inputs(statements, statements.size) }
  claim every case: Case {
    if succeeds
        and @graph.leads_to(case)
        and agree(old @names, case, meaning.scope_after(statements, 0, case.figures)) {
      are_results(result, meaning.first_results(statements, statements.size, case.figures), case)
    }
  }

  var results = List<Size>()
  for done, statement in statements {
    invariant @graph.inputs == meaning.inputs(statements, done)
    invariant every case: Case {
      if @graph.leads_to(case) { (old @graph).leads_to(case) }
    }

    invariant every case: Case {
      if @graph.leads_to(case)
          and agree(old @names, case, meaning.scope_after(statements, 0, case.figures)) {
        agree(@names, case, meaning.scope_after(statements, done, case.figures))
          and are_results(results, meaning.first_results(statements, done, case.figures), case)
      }
    }

    match statement.content {
      :input(_) => {}
      :group(body) => @group(statement, body)
      :chart(written) => @bind(statement, :chart(@chart(statement, written)))
      :definition(expression) => @bind(statement, :value(@definition(statement, expression)))
      :result(expression) => {
        node = @result_node(statement, expression)
        @bind(statement, :value(:earlier(node)))
        results.push(node)
      }
    }
  }

  results
}

// Translates the body once for each item that a taxpayer can have, and then binds its names to
// their sums.
fn Translator.group(edit self, statement: Statement, body: [Statement]) {
  spec group = meaning.group_of((old @graph).inputs, statement.name, body)
  claim if succeeds { @graph.inputs == group.inputs(group.most_items()) }
  claim every case: Case, scope: Scope {
    if succeeds and @graph.leads_to(case) and agree(old @names, case, scope) {
      agree(
        @names,
        case,
        meaning.with_sums(body, body.size, group.items(case.figures, scope), scope),
      )
    }
  }

  (count, most) = find_count(@graph.inputs, statement)
  @used.add(statement.name)
  for inner in body { _ = @in_later_groups.swap_remove(inner.name) }

  word = statement.label?.words else panic("the parser requires a word for an item")
  var questions = List<Size?>(), items = List<List<Operand>>(), shared = SharedLabels()
  for done in 0..most {
    invariant questions.size == done and items.size == done
    invariant identical(@names, old @names) and @graph.inputs == group.inputs(done)
    invariant every case: Case {
      if @graph.leads_to(case) {
        (old @graph).leads_to(case) and case.has_items(questions, case.items(count))
      }
    }

    invariant every case: Case, scope: Scope {
      if @is_in(case, scope) {
        every at, values in items {
          are_values(
            values,
            body,
            case,
            meaning.item_scope(body, body.size, group.inputs(at).size, case.figures, scope),
          )
        }
      }
    }

    item = Item { count, number: done + 1 }
    questions.push(@graph.ask_for(item))
    items.push(@item(body, Heading { word, item }, edit shared))
  }

  sums = @bind_sums(body, questions, items)
  openings = List.filled_by(most, at => Opening {
    question: questions[at],
    inputs: input_nodes(body, items[at]),
  })

  @groups.push(Group { items: openings, sums })
}

// Returns the position of a group's count among the inputs, and the most items that it allows.
fn find_count(inputs: [Input], group: Statement) -> (Size, ItemNumber) {
  if inputs.find_where(input => input.name == group.name) is some(count)
      and inputs[count] is Input { entry: :amount(range), item: none, .. }
      and range is Range { measure: :whole, places: 0, high: some(high), .. }
      and ItemNumber.of(Int(high / number.one)) is some(most) {
    return (count, most)
  }

  message = "a count has to be a `whole` input outside any group, with a `to` from 1 to 60"
  fail Mistake { at: group.at, message }
}

// Returns the value that each of the body's statements has for this item.
fn Translator.item(
  edit self,
  body: [Statement],
  heading: Heading,
  edit shared: SharedLabels,
) -> List<Operand> {
  spec first = (old @graph).inputs.size
  claim if succeeds { identical(@names, old @names) }
  claim if succeeds {
    @graph.inputs == (old @graph).inputs + meaning.declared(body, heading.item)
  }

  claim every case: Case, scope: Scope {
    if succeeds and @is_in(case, scope) {
      are_values(
        result,
        body,
        case,
        meaning.item_scope(body, body.size, first, case.figures, scope),
      )
    }
  }

  @graph.start_item(shared)
  outside = copy @names
  @declare_inputs(body, heading)
  for done, statement in body {
    invariant every case: Case {
      if @graph.leads_to(case) { (old @graph).leads_to(case) }
    }

    invariant every case: Case, scope: Scope {
      if @graph.leads_to(case) and agree(outside, case, scope) {
        agree(@names, case, meaning.item_scope(body, done, first, case.figures, scope))
      }
    }

    :definition(expression) = statement.content else continue
    var operand = @value(expression)
    if label_of(statement, heading) is some(label) {
      operand = :earlier(@graph.label_in_item(operand, label, edit shared))
    }

    @bind(statement, :value(operand))
  }

  inside = replace(edit @names, outside)
  body.map(statement => {
    :value(operand) = inside[statement.name].named else panic("a group holds only values")
    operand
  })
}

fn input_nodes(body: [Statement], values: [Operand]) -> List<Size> {
  var nodes = List<Size>()
  for at, statement in body {
    if statement.content is :input(_) and values[at] is :earlier(node) { nodes.push(node) }
  }

  nodes
}

fn Translator.bind_sums(
  edit self,
  body: [Statement],
  questions: [Size?],
  items: [List<Operand>],
) -> List<Sum> {
  claim @graph.inputs == (old @graph).inputs
  claim every case: Case, scope: Scope, scopes: List<Scope> {
    if succeeds
        and @graph.leads_to(case)
        and agree(old @names, case, scope)
        and are_items(questions, items, body, case, scopes) {
      agree(@names, case, meaning.with_sums(body, body.size, scopes, scope))
    }
  }

  var sums = List<Sum>()
  for done, statement in body {
    invariant every case: Case {
      if @graph.leads_to(case) { (old @graph).leads_to(case) }
    }

    invariant every case: Case, scope: Scope, scopes: List<Scope> {
      if @graph.leads_to(case)
          and agree(old @names, case, scope)
          and are_items(questions, items, body, case, scopes) {
        agree(@names, case, meaning.with_sums(body, done, scopes, scope))
      }
    }

    amounts = items.map(values => values[done])
    if @graph.kind(amounts[0]) is :question {
      @bind(statement, :grouped(none))
    } else {
      sum = @graph.add_up(questions, amounts)
      prove every case: Case, scopes: List<Scope> {
        if @graph.leads_to(case) and are_items(questions, items, body, case, scopes) {
          case.exact(:earlier(sum.node)).is_same(meaning.sum_over(scopes, statement.name))
        }
      } by {
        sum_is_right(amounts, statement.name, case, scopes)
      }

      @bind(statement, :grouped(sum.node))
      sums.push(sum)
    }
  }

  sums
}

fn Translator.bind(edit self, statement: Statement, take named: Named) {
  claim every case: Case, scope: Scope {
    if succeeds
        and adds_name(scope, statement.name) is some(before)
        and agree(old @names, case, before)
        and stands_for(named, statement.name, case, scope) {
      agree(@names, case, scope)
    }
  }

  name = statement.name
  if @names.has(name) or is_built_in(name) {
    fail Mistake { at: statement.at, message: "the name `{name}` is already taken" }
  }

  @names[name] = Binding { at: statement.at, named }
  if statement.content is :result(_) { @used.add(name) }
}

fn Translator.definition(edit self, statement: Statement, expression: Expression) -> Operand {
  claim every case: Case, scope: Scope {
    if succeeds and @is_in(case, scope) { means(result, expression, case, scope) }
  }

  operand = @value(expression)
  label = label_of(statement) else return operand
  :earlier(@graph.label(operand, label))
}

fn Translator.result_node(edit self, statement: Statement, expression: Expression) -> Size {
  claim every case: Case, scope: Scope {
    if succeeds and @is_in(case, scope) { means(:earlier(result), expression, case, scope) }
  }

  operand = @value(expression)
  states_rounding = expression.form is :call(name, _) and rounding_way(name) is not none
  if @graph.kind(operand) is :amount(places) and places > 2 and not states_rounding {
    message = "this result can have fractions of a cent, so round it, as in round(…, cents)"
    fail Mistake { at: expression.at, message }
  }

  @graph.label(operand, label_of(statement) else panic("the parser requires a result's label"))
}

fn Translator.chart(edit self, statement: Statement, written: Table) -> Chart {
  claim every case: Case {
    if succeeds and @graph.leads_to(case) { is_made_from(result, written.tiers) }
  }

  tiers = written.tiers

  // Official tariffs start at 0.01. Any later start would leave small amounts without a stated row.
  if tiers[0].start > number.unit(2) {
    fail Mistake { at: tiers[0].at, message: "the first row has to be from 0 or from 0.01" }
  }

  var rows = List<Row>()
  for done, tier in tiers {
    invariant rows.size == done
    invariant every case: Case {
      if @graph.leads_to(case) { (old @graph).leads_to(case) and states_tiers(rows, tiers) }
    }

    if rows.last() is some(above) and tier.start <= above.start {
      fail Mistake { at: tier.at, message: "each row has to start above the one before it" }
    }

    if (tier.amount is none) != (tiers[0].amount is none) {
      fail Mistake { at: tier.at, message: "give a fixed amount in every bracket, or in none" }
    }

    amount = tier.amount else @tax_below(tier, rows)
    rows.push(Row { start: tier.start, amount, rate: tier.rate else 0 })
  }

  title = statement.label?.words else panic("the parser requires a chart's label")
  Chart { title, has_rates: written.has_rates, rows }
}

// The fixed amount of a bracket that states only its rate: all the tax of the brackets below it.
fn Translator.tax_below(edit self, tier: Tier, below: [Row]) -> Number {
  proved require if below.last() is some(last) { last.start < tier.start }
  claim every case: Case {
    if succeeds and @graph.leads_to(case) {
      result * number.one == if below.last() is some(last) { tax_in(last, tier.start) } else { 0 }
    }
  }

  last = below.last() else return 0
  width = @graph.add_step(tier.at, :subtract, [:fixed(tier.start), :fixed(last.start)])
  tax = @graph.multiply(tier.at, [width, :fixed(last.rate)], none)
  :fixed(total) = @graph.add_step(tier.at, :add, [tax, :fixed(last.amount)])
    else panic("fixed numbers that aren't negative are worked out")
  total
}

fn Translator.value(edit self, expression: Expression) -> Operand {
  claim if succeeds and expression.form is :name(name) {
    @names.get(name)?.named is some(:value(_))
  }

  claim every case: Case, scope: Scope {
    if succeeds and @is_in(case, scope) { means(result, expression, case, scope) }
  }

  at = expression.at
  match expression.form {
    :number(value, _) => :fixed(value)
    :name(name) => match @named(at, name) {
      :value(operand) => operand
      :chart(_) => fail Mistake { at, message: "a chart needs an amount, as in {name}(income)" }
      :grouped(_) => fail outside_its_group(at, name)
    }
    :terms(added, subtracted) => @add_and_subtract(at, added, subtracted)
    :product(above, below) => @product(at, above, below, none)
    :call(name, arguments) if @is_sum(name, arguments) => @sum_of_items(at, arguments)
    :call(name, arguments) if is_built_in(name) => @call(at, name, arguments)
    :call(name, arguments) => @look_up(at, name, arguments, none)
    :compare(left, comparison, right) => {
      (a, b) = (@amount(left), @amount(right))
      proof comparison_is_right(a, left, comparison, b, right)
      @graph.add_step(at, :compare(comparison), [a, b])
    }
    :all_of(parts) => @join(at, :all_yes, parts)
    :any_of(parts) => @join(at, :any_yes, parts)
    :opposite(question) => @graph.add_step(at, :opposite, [@question(question)])
    :choice(question, if_yes, if_no) =>
      @graph.choose(at, @question(question), @amount(if_yes), @amount(if_no))
  }
}

fn Translator.amount(edit self, expression: Expression) -> Operand {
  claim if succeeds and expression.form is :name(name) {
    @names.get(name)?.named is some(:value(_))
  }

  claim every case: Case, scope: Scope {
    if succeeds and @is_in(case, scope) { means(result, expression, case, scope) }
  }

  operand = @value(expression)
  if @graph.kind(operand) is :question {
    fail Mistake { at: expression.at, message: "expected an amount, but this is a yes or a no" }
  }

  operand
}

fn Translator.question(edit self, expression: Expression) -> Operand {
  claim every case: Case, scope: Scope {
    if succeeds and @is_in(case, scope) {
      case.exact(result) == meaning.answer(meaning.is_yes(meaning.value(expression, scope)))
    }
  }

  claim every case: Case, scope: Scope {
    if succeeds and @is_in(case, scope) { means(result, expression, case, scope) }
  }

  operand = @value(expression)
  if @graph.kind(operand) is not :question {
    fail Mistake { at: expression.at, message: "expected a yes or a no, but this is an amount" }
  }

  operand
}

fn Translator.amounts(edit self, expressions: [Expression]) -> List<Operand> {
  claim if succeeds { result.size == expressions.size }
  claim every case: Case, scope: Scope {
    if succeeds and @is_in(case, scope) { mean(result, expressions, case, scope) }
  }

  expressions.map(expression => @amount(expression))
}

// Joins some questions with `and`, or with `or`.
fn Translator.join(edit self, at: Size, operation: Operation, parts: [Expression]) -> Operand {
  proved require operation is :all_yes | :any_yes
  claim every case: Case, scope: Scope {
    spec answers = meaning.values(parts, scope)
    if succeeds and @is_in(case, scope) {
      case.exact(result) == meaning.answer(
        if operation is :all_yes {
          answers.all(part => meaning.is_yes(part))
        } else {
          answers.any(part => meaning.is_yes(part))
        }
      )
    }
  }

  var operands = List<Operand>()
  for done, part in parts {
    invariant operands.size == done

    invariant every case: Case, scope: Scope {
      if @is_in(case, scope) {
        every index in 0..done {
          case.exact(operands[index])
            == meaning.answer(meaning.is_yes(meaning.value(parts[index], scope)))
        }
      }
    }

    operands.push(@question(part))
  }

  @graph.join(at, operation, operands)
}

fn Translator.named(edit self, at: Size, name: Str) -> Named {
  claim every case: Case, scope: Scope {
    if succeeds and @is_in(case, scope) { stands_for(result, name, case, scope) }
  }

  binding = @names.get(name) else {
    if @in_later_groups.has(name) { fail outside_its_group(at, name) }
    fail Mistake { at, message: "`{name}` isn't defined above" }
  }

  @used.add(name)
  binding.named
}

fn outside_its_group(at: Size, name: Str) -> Mistake {
  Mistake {
    at,
    message: "outside its group, `{name}` can only be used below `end`, as sum({name})",
  }
}

fn Translator.is_sum(self, name: Str, arguments: [Expression]) -> Bool {
  names_chart = @names.get(name)?.named is some(:chart(_))
  takes_grouped_name = arguments is [Expression { form: :name(summed), .. }]
    and @names.get(summed)?.named is some(:grouped(_))
  syntax.is_sum(name, names_chart, takes_grouped_name)
}

fn Translator.sum_of_items(edit self, at: Size, arguments: [Expression]) -> Operand {
  claim every case: Case, scope: Scope {
    if succeeds and @is_in(case, scope) {
      case.exact(result)
        .is_same(meaning.call("sum", arguments, meaning.values(arguments, scope), scope))
    }
  }

  if arguments is [Expression { form: :name(name), .. }]
      and @names.get(name)?.named is some(:grouped(some(node))) {
    @used.add(name)
    return :earlier(node)
  }

  fail Mistake { at, message: "`sum` takes the name of an amount in a group that has ended" }
}

// Adding up each side first leaves one subtraction, so that no line is negative only for a while.
fn Translator.add_and_subtract(
  edit self,
  at: Size,
  added: [Expression],
  subtracted: [Expression],
) -> Operand {
  claim every case: Case, scope: Scope {
    if succeeds and @is_in(case, scope) {
      case.exact(result)
        .is_same(meaning.total(added, scope).minus(meaning.total(subtracted, scope)))
    }
  }

  gains = @total(at, added)
  if subtracted.is_empty() {
    proof difference_is_right(gains, added, :fixed(0), subtracted)
    return gains
  }

  losses = @total(at, subtracted)
  proof difference_is_right(gains, added, losses, subtracted)
  @graph.add_step(at, :subtract, [gains, losses])
}

fn Translator.total(edit self, at: Size, terms: [Expression]) -> Operand {
  claim every case: Case, scope: Scope {
    if succeeds and @is_in(case, scope) { case.exact(result).is_same(meaning.total(terms, scope)) }
  }

  operands = @amounts(terms)
  proof lists_are_right(operands, terms)
  @graph.combine(at, :add, operands)
}

fn Translator.product(
  edit self,
  at: Size,
  above: [Expression],
  below: [Expression],
  rounding: Rounding?,
) -> Operand {
  claim every case: Case, scope: Scope {
    if succeeds and @is_in(case, scope) {
      case.exact(result).is_same(stated_quotient(above, below, scope).rounded(rounding))
    }
  }

  var divisors = List<Operand>()
  factors = @factors(above, below, edit divisors)
  proof quotient_is_right(factors, divisors, above, below, rounding)
  if divisors.is_empty() { return @graph.multiply_written(at, factors, rounding) }

  stated = rounding else fail Mistake {
    at,
    message: "a division has to be rounded at once, as in round(a / b, cents)",
  }

  @graph.divide(at, @graph.multiply_written(at, factors, none), divisors, stated)
}

// The factors keep their parentheses. The divisors are taken out of theirs and added to one list,
// so that (a / b) * c is the same as a * c / b.
fn Translator.factors(
  edit self,
  above: [Expression],
  below: [Expression],
  edit divisors: List<Operand>,
) -> List<Factor> {
  claim every case: Case, scope: Scope {
    if succeeds and @is_in(case, scope) {
      quotient(case.written(result), divisors, case)
        .is_same(inverse(old divisors, case).times(stated_quotient(above, below, scope)))
    }
  }

  var factors = List<Factor>()
  for done, part in above {
    // The two lists stand for the parts that are done, over the divisors that there were on entry.
    invariant every case: Case, scope: Scope {
      if @is_in(case, scope) {
        quotient(case.written(factors), divisors, case)
          .is_same(inverse(old divisors, case).times(meaning.product(above[..done], scope)))
      }
    }

    spec before = divisors
    factor = @factor(part, edit divisors)
    proof factor_is_gathered(old divisors, factors, before, factor, divisors, above, done)
    factors.push(factor)
  }

  operands = @amounts(below)
  proof divisors_are_gathered(old divisors, factors, divisors, above, operands, below)
  divisors.append(operands)
  factors
}

fn Translator.factor(edit self, part: Expression, edit divisors: List<Operand>) -> Factor {
  claim every case: Case, scope: Scope {
    if succeeds and @is_in(case, scope) {
      quotient(case.factor(result), divisors, case)
        .is_same(inverse(old divisors, case).times(meaning.value(part, scope)))
    }
  }

  :product(above, below) = part.form else return :amount(@amount(part))
  :enclosed(part.at, @factors(above, below, edit divisors))
}

fn is_built_in(name: Str) -> Bool { name is "min" | "max" or rounding_way(name) is not none }

fn Translator.call(edit self, at: Size, name: Str, arguments: [Expression]) -> Operand {
  proved require is_built_in(name)
  claim every case: Case, scope: Scope {
    if succeeds and @is_in(case, scope) {
      case.exact(result)
        .is_same(meaning.call(name, arguments, meaning.values(arguments, scope), scope))
    }
  }

  if rounding_way(name) is some(way) {
    [value, written] = arguments else fail Mistake {
      at,
      message: "`{name}` takes an amount, and then cents, pesos or a count of decimals",
    }

    return @round(value, Rounding { way, places: stated_places(written) })
  }

  if arguments.size < 2 {
    fail Mistake { at, message: "`{name}` takes two amounts or more" }
  }

  operands = @amounts(arguments)
  proof lists_are_right(operands, arguments)
  if name == "min" { @graph.combine(at, :smallest, operands) } else { @graph.largest(at, operands) }
}

fn Translator.look_up(
  edit self,
  at: Size,
  name: Str,
  arguments: [Expression],
  rounding: Rounding?,
) -> Operand {
  proved require not is_built_in(name)
  claim every case: Case, scope: Scope {
    if succeeds and @is_in(case, scope) {
      case.exact(result).is_same(
        meaning.call(name, arguments, meaning.values(arguments, scope), scope).rounded(rounding)
      )
    }
  }

  :chart(chart) = @named(at, name) else fail Mistake { at, message: "`{name}` isn't a chart" }
  [argument] = arguments else fail Mistake { at, message: "`{name}` takes one amount" }
  base = @amount(argument)
  proof look_up_is_right(chart, name, base, argument, rounding)
  @graph.look_up(at, chart, base, rounding)
}

fn stated_places(written: Expression) -> Places {
  places: Places? = match written.form {
    :name("cents") => 2
    :name("pesos") => 0
    :number(count, _) => syntax.as_places(count)
    else => none
  }

  places
    else fail Mistake { at: written.at, message: "expected cents, pesos or from 0 to 8 decimals" }
}

fn Translator.round(edit self, expression: Expression, rounding: Rounding) -> Operand {
  claim every case: Case, scope: Scope {
    if succeeds and @is_in(case, scope) {
      case.exact(result).is_same(meaning.value(expression, scope).rounded(rounding))
    }
  }

  at = expression.at
  match expression.form {
    :product(above, below) => @product(at, above, below, rounding)
    :choice(question, if_yes, if_no) =>
      @graph.choose(at, @question(question), @round(if_yes, rounding), @round(if_no, rounding))
    :call(name, arguments) if not is_built_in(name) and not @is_sum(name, arguments) =>
      @look_up(at, name, arguments, rounding)
    else => {
      operand = @amount(expression)
      proof rounding_is_right(operand, expression, rounding)
      @graph.round(at, operand, rounding)
    }
  }
}
