// Turns a file's tree into a formula, a statement at a time. A formula is refused here if it
// misuses a name, or leaves its rounding unstated.
part translate/charts, translate/expressions, translate/groups, translate/names, translate/products
part proofs/translate

import ./chart { Chart, Column, Row }
import ./formula {
  Formula, Group, Heading, Input, Item, ItemNumber, Label, Opening, Sum, allows_all,
}
import ./graph { Case, Factor, Graph, SharedLabels }
import ./meaning { Scope }
import ./mention
import ./money
import ./number { Number, Places, Rounding }
import ./ratio { Ratio }
import ./step { Comparison, Operand, Operation }
import ./syntax { Expression, Mistake, Range, Source, Statement, Table, Tier, rounding_way }

type Translator {
  graph: Graph = Graph(),
  names: Map<Text, Binding> = Map(),
  used: Set<Text> = Set(),
  groups: List<Group> = [],
  in_later_groups: Set<Text>,
}
  claim every method {
    every case: Case {
      if @graph.leads_to(case) { (old @graph).leads_to(case) }
    }
  }

// The graph can lead to this case, in which each name has the meaning that the scope gives it.
spec fn Translator.is_in(self, case: Case, scope: Scope) -> Bool {
  @graph.leads_to(case) and agree(@names, case, scope)
}

pub fn translate(source: Source) -> Formula {
  claim if succeeds {
    result.inputs == meaning.inputs(source.statements, source.statements.size)
  }

  // The steps give each result exactly as it's written, for any figures that the inputs allow.
  claim every figures: List<Number> {
    if succeeds and allows_all(result.inputs, figures) {
      ratio.are_same(
        result.results.map(node => result.value(node, figures)),
        meaning.results(source, figures),
      )
    }
  }

  // This comes first, or staff would be told to round a - 1.5% before they're told not to write it.
  money.check_percentages(source.statements)

  var translator = Translator { in_later_groups: names_in_groups(source.statements) }

  // These inputs get their nodes first, so that the sheet opens with the taxpayer's own figures.
  translator.declare_inputs(source.statements, heading: none)
  results = translator.define_all(source.statements)
  if results.is_empty() { fail Mistake { at: 0, message: "the formula has no result" } }

  // A deduction that was declared and then forgotten would make every sheet wrong.
  for name, binding in translator.names {
    if not translator.used.has(name) {
      fail Mistake { at: binding.at, message: "`{name}` is never used" }
    }
  }

  mention.check_names(source.statements)
  Formula {
    title: source.title,
    language: source.language,
    inputs: translator.graph.inputs,
    nodes: translator.graph.nodes,
    groups: translator.groups,
    results,
  }
}

fn Translator.declare_inputs(edit self, statements: [Statement], heading: Heading?) {
  spec first = (old @graph).inputs.size
  claim if succeeds {
    @graph.inputs == (old @graph).inputs + meaning.declared(statements, heading?.item)
  }

  claim every case: Case, scope: Scope {
    if succeeds and @graph.leads_to(case) and agree(old @names, case, scope) {
      agree(@names, case, meaning.input_scope(statements, first, case.figures, scope))
    }
  }

  for done, statement in statements {
    invariant @graph.inputs
      == (old @graph).inputs + meaning.declared(statements[..done], heading?.item)
    invariant every case: Case {
      if @graph.leads_to(case) { (old @graph).leads_to(case) }
    }

    invariant every case: Case, scope: Scope {
      if @graph.leads_to(case) and agree(old @names, case, scope) {
        agree(@names, case, meaning.input_scope(statements[..done], first, case.figures, scope))
      }
    }

    :input(entry) = statement.content else continue
    label = label_of(statement, heading)
    operand = @graph.add_input(Input { name: statement.name, entry, item: heading?.item }, label)
    @bind(statement, :value(operand))
  }
}

fn label_of(statement: Statement, heading: Heading? = none) -> Frozen<Label>? {
  Frozen.of(Label { name: statement.name, heading, quoted: try statement.label })
}

// Returns the nodes of the results.
fn Translator.define_all(edit self, statements: [Statement]) -> List<Size> {
  proved require @graph.inputs == meaning.inputs(statements, 0)
  claim if succeeds { @graph.inputs == meaning.inputs(statements, statements.size) }
  claim every case: Case {
    if succeeds
        and @graph.leads_to(case)
        and agree(old @names, case, meaning.scope_after(statements, 0, case.figures)) {
      are_results(result, meaning.first_results(statements, statements.size, case.figures), case)
    }
  }

  var results = List<Size>()
  for done, statement in statements {
    invariant @graph.inputs == meaning.inputs(statements, done)
    invariant every case: Case {
      if @graph.leads_to(case) { (old @graph).leads_to(case) }
    }

    invariant every case: Case {
      if @graph.leads_to(case)
          and agree(old @names, case, meaning.scope_after(statements, 0, case.figures)) {
        agree(@names, case, meaning.scope_after(statements, done, case.figures))
          and are_results(results, meaning.first_results(statements, done, case.figures), case)
      }
    }

    match statement.content {
      :input(_) => {}
      :group(body) => @group(statement, body)
      :chart(written) => @bind(statement, :chart(@chart(statement, written)))
      :definition(expression) => @bind(statement, :value(@definition(statement, expression)))
      :result(expression) => {
        node = @result_node(statement, expression)
        @bind(statement, :value(:earlier(node)))
        results.push(node)
      }
    }
  }

  results
}

fn Translator.definition(edit self, statement: Statement, expression: Expression) -> Operand {
  claim every case: Case, scope: Scope {
    if succeeds and @is_in(case, scope) { means(result, expression, case, scope) }
  }

  operand = @value(expression)
  label = label_of(statement) else return operand
  :earlier(@graph.label(operand, label))
}

fn Translator.result_node(edit self, statement: Statement, expression: Expression) -> Size {
  claim every case: Case, scope: Scope {
    if succeeds and @is_in(case, scope) { means(:earlier(result), expression, case, scope) }
  }

  operand = @value(expression)
  states_rounding = expression.form is :call(name, _) and rounding_way(name) is not none
  if @graph.kind(operand) is :amount(places) and places > 2 and not states_rounding {
    message = "this result can have fractions of a cent, so round it, as in round(…, cents)"
    fail Mistake { at: expression.at, message }
  }

  @graph.label(operand, label_of(statement) else panic("the parser requires a result's label"))
}
