// Checks a list of raw parameters and formulas, and links each formula to its inputs.

import graph
import idmap { Id, ManyToMany, NamedIdMap }

pub type Age = Duration where it >= 0s, "an age can't be negative"

// A parameter that a sensor reports. It's stale once its sample is older than `max_age`.
pub data RawParameter { name: Text, max_age: Age }

// A parameter that's computed from others, each of which may be raw or derived.
pub data Formula { name: Text, inputs: List<Text> }

// Why a list of parameters and formulas was rejected.
pub type LoadError =
  // Two parameters, raw or derived, have this name.
  | duplicate_name(Text)
  // This formula has no inputs, so nothing could ever make it stale.
  | no_inputs(Text)
  | unknown_input(formula: Text, input: Text)
  // Each of these formulas has the next as an input, and the last has the first.
  | cycle(List<Text>)

LoadError is Shown {
  fn text(self) -> Text {
    match self {
      :duplicate_name(name) => "two parameters are named {name}"
      :no_inputs(formula) => "formula {formula} has no inputs"
      :unknown_input(formula, input) => "formula {formula} names an unknown input, {input}"
      :cycle(names) => "these formulas form a cycle: {(names + names.first_items(1)).join(" -> ")}"
    }
  }
}

pub type Source = sensor(max_age: Age) | formula
pub data Parameter { name: Text, source: Source }
pub type ParameterId = Id<Parameter>

type Parameters = NamedIdMap<Text, Parameter>

// A formula is on the left of each link, and one of its inputs is on the right.
type Links = ManyToMany<Parameter, Parameter, ()>

// The parameters and how they depend on each other. It never changes once it's loaded.
pub type Catalog {
  parameters: Parameters,
  pub readonly links: Links,
  // Every parameter, each after all of its inputs.
  pub readonly order: List<ParameterId>,
}

pub fn Catalog.load(raw_parameters: [RawParameter], formulas: [Formula]) -> Catalog
    fails LoadError {
  parameters = declare(raw_parameters, formulas)
  links = link(parameters, formulas)
  order = inputs_first(parameters, links)
  Catalog { parameters, links, order }
}

pub fn Catalog.size(self) -> Size { @parameters.by_id.size() }

pub fn Catalog.find(self, name: Str) -> ParameterId? { @parameters.find(name) }

pub fn Catalog.has(self, id: ParameterId) -> Bool { @parameters.has(id) }

pub fn Catalog.parameter(self, id: ParameterId) -> read Parameter {
  require @has(id)

  @parameters.at(id)
}

pub fn Catalog.is_raw(self, id: ParameterId) -> Bool {
  require @has(id)

  @parameter(id).source is :sensor(_)
}

// Returns a number below `size()` that no other parameter has.
pub fn Catalog.position_of(self, id: ParameterId) -> Size {
  require @has(id)

  @parameters.by_id.position_of(id)
}

fn declare(raw_parameters: [RawParameter], formulas: [Formula]) -> Parameters fails LoadError {
  var parameters = Parameters.new()
  for raw in raw_parameters {
    _ = parameters.add(raw.name, Parameter { name: raw.name, source: :sensor(raw.max_age) })
      else fail :duplicate_name(raw.name)
  }

  for formula in formulas {
    _ = parameters.add(formula.name, Parameter { name: formula.name, source: :formula })
      else fail :duplicate_name(formula.name)
  }

  parameters
}

fn link(parameters: Parameters, formulas: [Formula]) -> Links fails LoadError {
  var links = Links.new()
  for formula in formulas {
    if formula.inputs.is_empty() { fail :no_inputs(formula.name) }
    id = parameters.find(formula.name) else panic("every formula was declared")
    for name in formula.inputs {
      input = parameters.find(name) else fail :unknown_input(formula.name, name)
      _ = links.add(id, input, ())  // An input that's named twice, as in x * x, has one link.
    }
  }

  links
}

fn inputs_first(parameters: Parameters, links: Links) -> List<ParameterId> fails LoadError {
  by_id = parameters.by_id
  var edges = List<(Int, Int)>()
  for position in 0..by_id.size() {
    for input in links.rights_of(by_id.id_at(position)) {
      edges.push((position, by_id.position_of(input)))
    }
  }

  dependencies = graph.Graph.from_edges(by_id.size(), edges)
    else panic("a catalog has at most 2^30 parameters and links")
  positions = dependencies.reverse_toposort() catch cycle {
    fail :cycle(cycle.nodes.map(position => by_id.values[position].name))
  }

  positions.map(position => by_id.id_at(position))
}
