import ./helpers { formula, raw }

test "a formula may be listed before its inputs" {
  formulas = [formula("margin", ["power", "load"]), formula("power", ["volts", "amps"])]
  catalog = Catalog.load([raw("volts"), raw("amps"), raw("load")], formulas)
  expect catalog.names() == ["volts", "amps", "load", "power", "margin"]
}

test "empty lists load" { expect Catalog.load([], []).order.is_empty() }

test "an input may be named twice, or be reached by two paths" {
  formulas = [formula("square", ["x", "x"]), formula("sum", ["square", "x"])]
  expect Catalog.load([raw("x")], formulas).names() == ["x", "square", "sum"]
}

test "a name can't be used twice" {
  expect Catalog.load([raw("x"), raw("x")], []) fails :duplicate_name("x")
  expect Catalog.load([raw("x")], [formula("x", ["x"])]) fails :duplicate_name("x")
  expect Catalog.load([raw("x")], [formula("y", ["x"]), formula("y", ["x"])]) fails :duplicate_name(
    "y"
  )
}

test "a formula needs inputs, and each has to be known" {
  expect Catalog.load([raw("x")], [formula("y", [])]) fails :no_inputs("y")
  expect Catalog.load([raw("x")], [formula("y", ["x", "X"])]) fails :unknown_input("y", "X")
}

test "a formula can't be its own input" {
  expect Catalog.load([raw("x")], [formula("y", ["x", "y"])]) fails :cycle(["y"])
}

test "a cycle is reported without the formulas that only lead to it" {
  formulas = [
    formula("outside", ["a"]),
    formula("a", ["x", "b"]),
    formula("b", ["c"]),
    formula("c", ["a"]),
  ]
  expect Catalog.load([raw("x")], formulas) fails :cycle(["a", "b", "c"])
}

test "a duplicate name is reported ahead of an unknown input, and that ahead of a cycle" {
  formulas = [
    formula("a", ["b"]),
    formula("b", ["a"]),
    formula("c", ["temp"]),
    formula("volts", ["a"]),
  ]
  expect Catalog.load([raw("volts")], formulas) fails :duplicate_name("volts")
  expect Catalog.load([raw("volts")], formulas[..3]) fails :unknown_input("c", "temp")
  expect Catalog.load([raw("volts")], formulas[..2]) fails :cycle(["a", "b"])
}

test "each error says what to mend" {
  expect "{LoadError.duplicate_name("x")}" == "two parameters are named x"
  expect "{LoadError.no_inputs("y")}" == "formula y has no inputs"
  expect "{LoadError.unknown_input("y", "x")}" == "formula y names an unknown input, x"
  expect "{LoadError.cycle(["a", "b"])}" == "these formulas form a cycle: a -> b -> a"
}

// Whether the formulas can all be worked out, one after another, starting from x.
fn can_be_computed(formulas: [Formula]) -> Bool {
  var known: List<Text> = ["x"]
  for _ in formulas {
    for formula in formulas {
      if formula.inputs.all(input => known.has(input)) { known.push_unique(formula.name) }
    }
  }

  formulas.all(formula => known.has(formula.name))
}

test "any three formulas load exactly if they can be computed, or else a real cycle is named" {
  names: List<Text> = ["a", "b", "c"]

  // Each bit of `wiring` says whether one formula has another as an input.
  for wiring in 0..1 << 9 {
    formulas = List.filled_by(3, row => {
      var inputs: List<Text> = ["x"]
      for column, name in names {
        if (wiring >> (row * 3 + column)) & 1 == 1 { inputs.push(name) }
      }

      formula(names[row], inputs)
    })

    _ = Catalog.load([raw("x")], formulas) catch :cycle(cycle) {
      expect not can_be_computed(formulas) and not cycle.is_empty()
      for at, name in cycle {
        next = cycle[(at + 1) % cycle.size]
        expect formulas.any(formula => formula.name == name and formula.inputs.has(next))
      }

      continue
    }

    expect can_be_computed(formulas)
  }
}
