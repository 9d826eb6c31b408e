// A schema, flattened into the tables that a validator reads.

import ./id_set { IdSet }
import ./node { ChoiceId, DefinitionId, NameId, Node, NodeId, any_value, anything_node, nothing }

pub type Tables {
  pub readonly nodes: List<Node>,
  pub readonly choices: List<Choice>,
  pub readonly definitions: List<Choice>,
  pub readonly field_names: Set<Text>,
  pub readonly document: NodeId,
}
  claim are_valid(@nodes, @choices, @definitions, @field_names) and is_document(@nodes, @document)

// A choice has nodes of its own, and those of some definitions. shorten.stet copies the small
// definitions into it. It only refers to the others, so that the matcher can go through each once
// for all of the choices that have it. A definition is a choice too, so it may include others, or
// itself.
pub data Choice { nodes: List<NodeId> = [], definitions: List<DefinitionId> = [] }

// Says that every id in these tables stands for something in them, and that their bounds are fair.
pub spec fn are_valid(
  nodes: [Node],
  choices: [Choice],
  definitions: [Choice],
  field_names: Set<Text>,
) -> Bool {
  begins_as_usual(nodes, choices)
    and every node in nodes { node.is_valid(choices.size, field_names.size) }
    and every choice in choices { choice.is_within(nodes.size, definitions.size) }
    and every choice in definitions { choice.is_within(nodes.size, definitions.size) }
}

// Says that the first two choices are `nothing` and `any_value`, which has `anything_node`.
pub spec fn begins_as_usual(nodes: [Node], choices: [Choice]) -> Bool {
  choices.size >= 2
    and choices[nothing].is_empty()
    and choices[any_value].nodes.has(anything_node)
    and nodes.get(anything_node) is some(:leaf(:anything))
}

pub spec fn is_document(nodes: [Node], id: NodeId) -> Bool {
  nodes.get(id) is some(:tuple(items)) and items.size == 1
}

pub spec fn Choice.is_within(self, nodes: Int, definitions: Int) -> Bool {
  every id in @nodes { id < nodes } and every id in @definitions { id < definitions }
}

// Sorts the ids, and leaves out repeats.
pub fn Choice.of(take nodes: List<NodeId>, take definitions: List<DefinitionId>) -> Choice {
  claim every id: Size { result.nodes.has(id) == nodes.has(id) }
  claim every id: Size { result.definitions.has(id) == definitions.has(id) }

  Choice { nodes: IdSet.of(nodes).ids, definitions: IdSet.of(definitions).ids }
}

pub fn Choice.is_empty(self) -> Bool { @nodes.is_empty() and @definitions.is_empty() }

// Going through this many nodes again is quicker than looking up what was found the first time.
const most_nodes_if_small = 4

// With no more than this, copying a small definition never leaves a choice with more definitions.
const most_definitions_if_small = 1

// This decides two things, since a small choice is quicker to repeat than to remember. A small
// definition is copied into the choices that have it (shorten.stet), and an event never remembers
// going through a small choice (twins.stet).
pub fn Choice.is_small(self) -> Bool {
  @nodes.size <= most_nodes_if_small and @definitions.size <= most_definitions_if_small
}

pub fn Tables.new(
  take nodes: List<Node>,
  take choices: List<Choice>,
  take definitions: List<Choice>,
  take field_names: Set<Text>,
  document: NodeId,
) -> Tables {
  proved require are_valid(nodes, choices, definitions, field_names)
    and is_document(nodes, document)

  Tables { nodes, choices, definitions, field_names, document }
}

pub fn Tables.node(self, id: NodeId) -> read Node {
  @nodes.get(id) else panic("a node's id comes from its own tables")
}

pub fn Tables.choice(self, id: ChoiceId) -> read Choice {
  @choices.get(id) else panic("a choice's id comes from its own tables")
}

pub fn Tables.name(self, id: NameId) -> Str {
  if id >= @field_names.size { panic("a name's id comes from its own tables") }
  @field_names.key_at(id)
}
