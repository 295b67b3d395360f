// What each name stands for, and the mistakes in declaring or using one.
part of translate

type Named =
  | value(Operand)
  | chart(Chart)
  | grouped(sum: Size?)  // a name in a group that has ended. A question has no sum.

type Binding { at: Size, named: Named }

fn names_in_groups(statements: [Statement]) -> Set<Text> {
  var names = Set<Text>()
  for statement in statements {
    if statement.content is :group(body) { names.extend(body.map(inner => inner.name)) }
  }

  names
}

fn Translator.bind(edit self, statement: Statement, take named: Named) {
  claim every case: Case, scope: Scope {
    if succeeds
        and adds_name(scope, statement.name) is some(before)
        and agree(old @names, case, before)
        and stands_for(named, statement.name, case, scope) {
      agree(@names, case, scope)
    }
  }

  name = statement.name
  if @names.has(name) or is_built_in(name) {
    fail Mistake { at: statement.at, message: "the name `{name}` is already taken" }
  }

  @names[name] = Binding { at: statement.at, named }
  if statement.content is :result(_) { @used.add(name) }
}

fn Translator.named(edit self, at: Size, name: Str) -> Named {
  claim every case: Case, scope: Scope {
    if succeeds and @is_in(case, scope) { stands_for(result, name, case, scope) }
  }

  binding = @names.get(name) else {
    if @in_later_groups.has(name) { fail outside_its_group(at, name) }
    fail Mistake { at, message: "`{name}` isn't defined above" }
  }

  @used.add(name)
  binding.named
}

fn outside_its_group(at: Size, name: Str) -> Mistake {
  Mistake {
    at,
    message: "outside its group, `{name}` can only be used below `end`, as sum({name})",
  }
}

fn is_built_in(name: Str) -> Bool { name is "min" | "max" or rounding_way(name) is not none }
