// Translates a group for each of its items, and the sums that are all that's left of it below
// `end`.
part of translate

// Translates the body once for each item that a taxpayer can have, and then binds its names to
// their sums.
fn Translator.group(edit self, statement: Statement, body: [Statement]) {
  spec group = meaning.group_of((old @graph).inputs, statement.name, body)
  claim if succeeds { @graph.inputs == group.inputs(group.most_items()) }
  claim every case: Case, scope: Scope {
    if succeeds and @graph.leads_to(case) and agree(old @names, case, scope) {
      agree(
        @names,
        case,
        meaning.with_sums(body, body.size, group.items(case.figures, scope), scope),
      )
    }
  }

  (count, most) = find_count(@graph.inputs, statement)
  @used.add(statement.name)
  for inner in body { _ = @in_later_groups.swap_remove(inner.name) }

  word = statement.label?.words else panic("the parser requires a word for an item")
  var questions = List<Size?>(), items = List<List<Operand>>(), shared = SharedLabels()
  for done in 0..most {
    invariant questions.size == done and items.size == done
    invariant identical(@names, old @names) and @graph.inputs == group.inputs(done)
    invariant every case: Case {
      if @graph.leads_to(case) {
        (old @graph).leads_to(case) and case.has_items(questions, case.items(count))
      }
    }

    invariant every case: Case, scope: Scope {
      if @is_in(case, scope) {
        every at, values in items {
          are_values(
            values,
            body,
            case,
            meaning.item_scope(body, body.size, group.inputs(at).size, case.figures, scope),
          )
        }
      }
    }

    item = Item { count, number: done + 1 }
    questions.push(@graph.ask_for(item))
    items.push(@item(body, Heading { word, item }, edit shared))
  }

  sums = @bind_sums(body, questions, items)
  openings = List.filled_by(most, at => Opening {
    question: questions[at],
    input_nodes: input_nodes(body, items[at]),
  })

  @groups.push(Group { items: openings, sums })
}

// Returns the position of a group's count among the inputs, and the most items that it allows.
fn find_count(inputs: [Input], group: Statement) -> (Size, ItemNumber) {
  if inputs.find_where(input => input.name == group.name) is some(count)
      and inputs[count] is Input { entry: :amount(range), item: none, .. }
      and range is Range { measure: :whole, places: 0, high: some(high), .. }
      and ItemNumber.of(Int(high / number.one)) is some(most) {
    return (count, most)
  }

  message = "a count has to be a `whole` input outside any group, with a `to` from 1 to 60"
  fail Mistake { at: group.at, message }
}

// Returns the value that each of the body's statements has for this item.
fn Translator.item(
  edit self,
  body: [Statement],
  heading: Heading,
  edit shared: SharedLabels,
) -> List<Operand> {
  spec first = (old @graph).inputs.size
  claim if succeeds { identical(@names, old @names) }
  claim if succeeds {
    @graph.inputs == (old @graph).inputs + meaning.declared(body, heading.item)
  }

  claim every case: Case, scope: Scope {
    if succeeds and @is_in(case, scope) {
      are_values(
        result,
        body,
        case,
        meaning.item_scope(body, body.size, first, case.figures, scope),
      )
    }
  }

  @graph.start_item(shared)
  outside = copy @names
  @declare_inputs(body, heading)
  for done, statement in body {
    invariant every case: Case {
      if @graph.leads_to(case) { (old @graph).leads_to(case) }
    }

    invariant every case: Case, scope: Scope {
      if @graph.leads_to(case) and agree(outside, case, scope) {
        agree(@names, case, meaning.item_scope(body, done, first, case.figures, scope))
      }
    }

    :definition(expression) = statement.content else continue
    var operand = @value(expression)
    if label_of(statement, heading) is some(label) {
      operand = :earlier(@graph.label_in_item(operand, label, edit shared))
    }

    @bind(statement, :value(operand))
  }

  inside = replace(edit @names, outside)
  body.map(statement => {
    :value(operand) = inside[statement.name].named else panic("a group holds only values")
    operand
  })
}

fn input_nodes(body: [Statement], values: [Operand]) -> List<Size> {
  var nodes = List<Size>()
  for at, statement in body {
    if statement.content is :input(_) and values[at] is :earlier(node) { nodes.push(node) }
  }

  nodes
}

fn Translator.bind_sums(
  edit self,
  body: [Statement],
  questions: [Size?],
  items: [List<Operand>],
) -> List<Sum> {
  claim @graph.inputs == (old @graph).inputs
  claim every case: Case, scope: Scope, scopes: List<Scope> {
    if succeeds
        and @graph.leads_to(case)
        and agree(old @names, case, scope)
        and are_items(questions, items, body, case, scopes) {
      agree(@names, case, meaning.with_sums(body, body.size, scopes, scope))
    }
  }

  var sums = List<Sum>()
  for done, statement in body {
    invariant every case: Case {
      if @graph.leads_to(case) { (old @graph).leads_to(case) }
    }

    invariant every case: Case, scope: Scope, scopes: List<Scope> {
      if @graph.leads_to(case)
          and agree(old @names, case, scope)
          and are_items(questions, items, body, case, scopes) {
        agree(@names, case, meaning.with_sums(body, done, scopes, scope))
      }
    }

    amounts = items.map(values => values[done])
    if @graph.kind(amounts[0]) is :question {
      @bind(statement, :grouped(none))
    } else {
      sum = @graph.add_up(questions, amounts)
      prove every case: Case, scopes: List<Scope> {
        if @graph.leads_to(case) and are_items(questions, items, body, case, scopes) {
          case.exact(:earlier(sum.node)).is_same(meaning.sum_over(scopes, statement.name))
        }
      } by {
        sum_is_right(amounts, statement.name, case, scopes)
      }

      @bind(statement, :grouped(sum.node))
      sums.push(sum)
    }
  }

  sums
}

fn Translator.is_sum(self, name: Str, arguments: [Expression]) -> Bool {
  names_chart = @names.get(name)?.named is some(:chart(_))
  takes_grouped_name = arguments is [Expression { form: :name(summed), .. }]
    and @names.get(summed)?.named is some(:grouped(_))
  syntax.is_sum(name, names_chart, takes_grouped_name)
}

fn Translator.sum_of_items(edit self, at: Size, arguments: [Expression]) -> Operand {
  claim every case: Case, scope: Scope {
    if succeeds and @is_in(case, scope) {
      case.exact(result)
        .is_same(meaning.call("sum", arguments, meaning.values(arguments, scope), scope))
    }
  }

  if arguments is [Expression { form: :name(name), .. }]
      and @names.get(name)?.named is some(:grouped(some(node))) {
    @used.add(name)
    return :earlier(node)
  }

  fail Mistake { at, message: "`sum` takes the name of an amount in a group that has ended" }
}
