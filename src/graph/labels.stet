// Puts labels on nodes. A node has one label at most, and a step that has one keeps its own line.
part of graph

// Returns a node that has this value and this label. It's a new one unless the value's has no
// label.
pub fn Graph.label(edit self, operand: Operand, label: Frozen<Label>) -> Size {
  claim every case: Case {
    if @leads_to(case) { case.value(:earlier(result)) == case.value(operand) }
  }

  if operand is :earlier(node) and @nodes[node].label is none {
    @nodes[node].label = label
    return node
  }

  @add_unshared(Step { operation: :repeat, operands: [operand] }, label)
}

// A group's labeled `let` that's the same for every item has one node, whose label names no item.
// This has those nodes by name, while the group's body is translated for one item after another.
pub type SharedLabels { nodes: Map<Text, Size> = Map() }

pub fn SharedLabels.new() -> SharedLabels { SharedLabels {} }

// A label keeps a step from being merged into another. So each item starts without the shared
// labels, as the first did, and its shared work then comes out as the same nodes.
pub fn Graph.start_item(edit self, shared: SharedLabels) {
  for _, node in shared.nodes { @nodes[node].label = none }
}

// Labels a `let` in a group. A shared label goes back on the node that the first item gave it.
pub fn Graph.label_in_item(
  edit self,
  operand: Operand,
  label: Frozen<Label>,
  edit shared: SharedLabels,
) -> Size {
  claim every case: Case {
    if @leads_to(case) { case.value(:earlier(result)) == case.value(operand) }
  }

  if operand is :earlier(own) and @nodes[own].is_per_item { return @label(operand, label) }

  // If the first item needed a copy of the value to carry the label, `label` would make another.
  common = Frozen.of(Label { ..label.value, heading: none })
  if shared.nodes.get(label.name) is some(carrier)
      and @nodes[carrier].step == Step { operation: :repeat, operands: [operand] } {
    @nodes[carrier].label = common
    proof follows_its_step(@inputs, @nodes, carrier)
    return carrier
  }

  node = @label(operand, common)
  shared.nodes[label.name] = node
  node
}
