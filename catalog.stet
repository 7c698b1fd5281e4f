// Checks a list of raw parameters and formulas, and links each formula to its inputs.

must only panic explicitly

import graph
import idmap { Id, ManyToMany, IdMap, NamedIdMap }

pub type Age = Duration where it >= 0s, "an age can't be negative"

// A parameter that a sensor reports. It's stale once its sample is older than `max_age`.
pub data RawParameter { name: Text, max_age: Age }

// A parameter that's computed from others, each of which may be raw or derived.
pub data Formula { name: Text, inputs: List<Text> }

// Why a list of parameters and formulas was rejected.
pub type LoadError =
  // Two parameters, raw or derived, have this name.
  | duplicate_name(Text)
  // This formula has no inputs, so nothing could ever make it stale.
  | no_inputs(Text)
  | unknown_input(formula: Text, input: Text)
  // Each of these formulas has the next as an input, and the last has the first.
  | cycle(List<Text>)

LoadError is Shown {
  fn text(self) -> Text {
    match self {
      :duplicate_name(name) => "two parameters are named {name}"
      :no_inputs(formula) => "formula {formula} has no inputs"
      :unknown_input(formula, input) => "formula {formula} names an unknown input, {input}"
      :cycle(names) => "these formulas form a cycle: {(names + names.first_items(1)).join(" -> ")}"
    }
  }
}

pub type Source = sensor(max_age: Age) | formula
pub data Parameter { name: Text, source: Source }
pub type ParameterId = Id<Parameter>

type Parameters = NamedIdMap<Text, Parameter>

// A formula is on the left of each link, and one of its inputs is on the right.
type Links = ManyToMany<Parameter, Parameter, ()>

// The parameters and how they depend on each other. It never changes once it's loaded.
pub type Catalog {
  parameters: Parameters,
  pub readonly links: Links,
  // Every parameter once, each after all of its inputs.
  pub readonly order: List<ParameterId>,
}
  // Both ends of every link are real parameters, and each parameter is found by its own name.
  claim @links.joins(@parameters.by_id, @parameters.by_id)
  claim has_own_names(@parameters)
  // A parameter has inputs exactly if it's a formula.
  claim only_formulas_have_inputs(@parameters, @links)
  // There's no cycle, since a formula that was on one couldn't come after all of its inputs.
  claim is_inputs_first(@parameters, @links, @order)
  claim @order.all_distinct(id => id)

spec fn has_own_names(parameters: Parameters) -> Bool {
  (every id: ParameterId {
    if parameters.has(id) { parameters.find(parameters.at(id).name) == id }
  })
    and (every name: Text {
      if parameters.find(name) is some(id) { parameters.at(id).name == name }
    })
}

spec fn only_formulas_have_inputs(parameters: Parameters, links: Links) -> Bool {
  every id: ParameterId {
    if parameters.has(id) {
      (parameters.at(id).source is :formula) == any input: ParameterId { links.has(id, input) }
    }
  }
}

spec fn is_inputs_first(parameters: Parameters, links: Links, order: [ParameterId]) -> Bool {
  (every id: ParameterId { parameters.has(id) == order.has(id) }) and every at, id in order {
    every input: ParameterId {
      if links.has(id, input) { order[..at].has(input) }
    }
  }
}

// The parameters are these and no others, and each raw one has the maximum age that it was given.
spec fn declares(
  parameters: Parameters,
  raw_parameters: [RawParameter],
  formulas: [Formula],
) -> Bool {
  (every raw in raw_parameters {
    parameters.find(raw.name) is some(id) and parameters.at(id).source == :sensor(raw.max_age)
  })
    and (every formula in formulas {
      parameters.find(formula.name) is some(id) and parameters.at(id).source is :formula
    })
    and (every id: ParameterId {
      if parameters.get(id) is some(parameter) {
        match parameter.source {
          :sensor(_) => any raw in raw_parameters { raw.name == parameter.name }
          :formula => any formula in formulas { formula.name == parameter.name }
        }
      }
    })
}

// Each of these names is a parameter's, and is linked as an input of `id`.
spec fn has_inputs(parameters: Parameters, links: Links, id: ParameterId, names: [Text]) -> Bool {
  every name in names {
    parameters.find(name) is some(input) and links.has(id, input)
  }
}

spec fn has_every_link(parameters: Parameters, links: Links, formulas: [Formula]) -> Bool {
  every formula in formulas {
    not formula.inputs.is_empty()
      and parameters.find(formula.name) is some(id)
      and has_inputs(parameters, links, id, formula.inputs)
  }
}

spec fn has_no_other_link(parameters: Parameters, links: Links, formulas: [Formula]) -> Bool {
  every id: ParameterId {
    every input: ParameterId {
      if links.has(id, input) {
        any formula in formulas {
          parameters.find(formula.name) == id
            and any name in formula.inputs { parameters.find(name) == input }
        }
      }
    }
  }
}

// The catalog has just these parameters, and each formula has just the inputs that it names.
pub spec fn Catalog.matches(self, raw_parameters: [RawParameter], formulas: [Formula]) -> Bool {
  declares(@parameters, raw_parameters, formulas)
    and has_every_link(@parameters, @links, formulas)
    and has_no_other_link(@parameters, @links, formulas)
}

// The names of the raw parameters, and then those of the formulas.
spec fn names_of(raw_parameters: [RawParameter], formulas: [Formula]) -> [Text] {
  raw_parameters.map(raw => raw.name) + formulas.map(formula => formula.name)
}

spec fn has_only_names(parameters: Parameters, names: [Text]) -> Bool {
  every name: Text { parameters.find(name) is none or names.has(name) }
}

// The lists really have this fault. The graph package claims nothing about the cycles that it
// finds, so those are only tested.
pub spec fn is_fault_of(
  error: LoadError,
  raw_parameters: [RawParameter],
  formulas: [Formula],
) -> Bool {
  names = names_of(raw_parameters, formulas)
  match error {
    :duplicate_name(name) => any at in 0..names.size { names[at] == name and names[..at].has(name) }
    :no_inputs(name) => any formula in formulas {
      formula.name == name and formula.inputs.is_empty()
    }
    :unknown_input(name, input) => not names.has(input)
      and any formula in formulas { formula.name == name and formula.inputs.has(input) }
    :cycle(_) => true
  }
}

pub spec fn Catalog.has_input(self, formula: Str, input: Str) -> Bool {
  @find(formula) is some(formula_id)
    and @find(input) is some(input_id)
    and @links.has(formula_id, input_id)
}

// Each name is there once, and no formula is ahead of one of its inputs.
pub spec fn Catalog.is_in_order(self, names: [Text]) -> Bool {
  every j in 0..names.size {
    every i in 0..j { names[i] != names[j] and not @has_input(names[i], names[j]) }
  }
}

// `names` has each name that this catalog has and `other` doesn't, once, and nothing else.
pub spec fn Catalog.has_only_here(self, names: [Text], other: Catalog) -> Bool {
  (every name: Text {
    names.has(name) == (@find(name) is not none and other.find(name) is none)
  }) and @is_in_order(names)
}

pub fn Catalog.load(raw_parameters: [RawParameter], formulas: [Formula]) -> Catalog
    fails LoadError {
  claim if succeeds { result.matches(raw_parameters, formulas) }
  claim if fails error { is_fault_of(error, raw_parameters, formulas) }

  parameters = declare(raw_parameters, formulas)
  links = link(parameters, formulas)
  order = inputs_first(parameters, links)
  Catalog { parameters, links, order }
}

pub fn Catalog.size(self) -> Size { @parameters.by_id.size() }

pub fn Catalog.find(self, name: Str) -> ParameterId? {
  claim every id: ParameterId {
    (result == id) == (@parameters.has(id) and @parameters.at(id).name == name)
  }

  @parameters.find(name)
}

// Returns every parameter's name, with each formula after its inputs.
pub fn Catalog.names(self) -> List<Text> {
  claim every name: Text { result.has(name) == (@find(name) is not none) }
  claim @is_in_order(result)

  @order.map(id => @parameter(id).name)
}

// Returns the names that `other` doesn't have, with each formula after its inputs.
pub fn Catalog.names_not_in(self, other: Catalog) -> List<Text> {
  claim @has_only_here(result, other)

  @order.filter(id => other.find(@parameter(id).name) is none).map(id => @parameter(id).name)
}

pub fn Catalog.has(self, id: ParameterId) -> Bool { @parameters.has(id) }

pub fn Catalog.parameter(self, id: ParameterId) -> read Parameter {
  require @has(id)
  claim @parameters.get(id) == result

  @parameters.at(id)
}

pub fn Catalog.is_raw(self, id: ParameterId) -> Bool {
  require @has(id)
  claim result == every input: ParameterId { not @links.has(id, input) }

  @parameter(id).source is :sensor(_)
}

// Returns a number below `size()` that no other parameter has.
pub fn Catalog.position_of(self, id: ParameterId) -> Size {
  require @has(id)
  claim result < @size() and @parameters.by_id.id_at(result) == id

  @parameters.by_id.position_of(id)
}

fn declare(raw_parameters: [RawParameter], formulas: [Formula]) -> Parameters fails LoadError {
  claim if succeeds {
    has_own_names(result) and declares(result, raw_parameters, formulas)
  }

  claim if fails error { is_fault_of(error, raw_parameters, formulas) }

  spec names = names_of(raw_parameters, formulas)
  var parameters = Parameters.new()
  for at, raw in raw_parameters {
    invariant declares(parameters, raw_parameters[..at], [])
    invariant has_only_names(parameters, names[..at])

    _ = parameters.add(raw.name, Parameter { name: raw.name, source: :sensor(raw.max_age) })
      else fail :duplicate_name(raw.name)
  }

  for at, formula in formulas {
    invariant has_only_names(parameters, names[..raw_parameters.size + at])

    prove names[raw_parameters.size + at] == formula.name
    _ = parameters.add(formula.name, Parameter { name: formula.name, source: :formula })
      else fail :duplicate_name(formula.name)
  }

  parameters
}

fn link(parameters: Parameters, formulas: [Formula]) -> Links fails LoadError {
  claim if succeeds { result.joins(parameters.by_id, parameters.by_id) }
  claim if succeeds { has_every_link(parameters, result, formulas) }
  claim if succeeds { has_no_other_link(parameters, result, formulas) }
  claim if fails error {
    match error {
      :no_inputs(name) => any formula in formulas {
        formula.name == name and formula.inputs.is_empty()
      }
      :unknown_input(name, input) => parameters.find(input) is none
        and any formula in formulas { formula.name == name and formula.inputs.has(input) }
      else => false
    }
  }

  var links = Links.new()
  for at, formula in formulas {
    if formula.inputs.is_empty() { fail :no_inputs(formula.name) }
    id = parameters.find(formula.name) else panic("every formula was declared")
    for done, name in formula.inputs {
      invariant has_every_link(parameters, links, formulas[..at])
      invariant has_no_other_link(parameters, links, formulas)
      invariant has_inputs(parameters, links, id, formula.inputs[..done])

      input = parameters.find(name) else fail :unknown_input(formula.name, name)
      _ = links.add(id, input, ())  // An input that's named twice, as in x * x, has one link.
    }
  }

  links
}

fn inputs_first(parameters: Parameters, links: Links) -> List<ParameterId> fails LoadError {
  proved require links.joins(parameters.by_id, parameters.by_id)
  claim if succeeds { is_inputs_first(parameters, links, result) }
  claim if succeeds { result.all_distinct(id => id) }
  claim succeeds or fails :cycle(_)

  by_id = parameters.by_id
  dependencies = graph.Graph.from_edges(by_id.size(), edges_of(by_id, links))
    else panic("a catalog has at most 2^30 parameters and links")
  positions = dependencies.reverse_toposort() catch cycle {
    fail :cycle(
      cycle.nodes.map(
        node => by_id.values.get(node)?.name else panic("a cycle's nodes are in its graph")
      )
    )
  }

  order = positions.map(position => by_id.id_at(position))
  prove every at, id in order { by_id.has(id) and by_id.position_of(id) == positions[at] }
  prove every id: ParameterId {
    if by_id.has(id) {
      by_id.position_of(id) < by_id.size() and by_id.id_at(by_id.position_of(id)) == id
    }
  }

  prove every n in 0..by_id.size() { positions.has(u32(n)) }

  // There are as many positions as parameters, and none is missing, so none is there twice.
  proof pigeonhole(range_list(0, by_id.size()), n => n, positions.map(position => Int(position)))
  prove every id: ParameterId {
    if by_id.has(id) { order.has(id) }
  }

  prove every at, id in order {
    every input: ParameterId {
      if links.has(id, input) {
        any earlier in 0..at { positions[earlier] == by_id.position_of(input) }
      }
    }
  }

  order
}

// Returns each link as the positions of its formula and its input.
fn edges_of(by_id: IdMap<Parameter>, links: Links) -> List<(Int, Int)> {
  proved require links.joins(by_id, by_id)
  claim every id: ParameterId {
    every input: ParameterId {
      if links.has(id, input) {
        result.has((by_id.position_of(id), by_id.position_of(input)))
      }
    }
  }

  var edges = List<(Int, Int)>()
  for position in 0..by_id.size() {
    invariant every id: ParameterId {
      every input: ParameterId {
        if links.has(id, input) and by_id.position_of(id) < position {
          edges.has((by_id.position_of(id), by_id.position_of(input)))
        }
      }
    }

    edges += links.rights_of(by_id.id_at(position))
      .map(input => (position, by_id.position_of(input)))
  }

  edges
}
