import ./tests/helpers { matching }

test "subtypes may be listed before their parents" {
  entries = arrange([
    matching("svg", 3, "xml"),
    matching("epub", parent: "zip"),
    matching("xml", -2, "text"),
    matching("zip"),
    matching("text", 1),
  ])

  expect entries.map(entry => entry.signature.name) == ["zip", "text", "epub", "xml", "svg"]
  expect entries.map(entry => entry.parent) == [none, none, 0, 1, 3]
  expect entries[4].rank == [1, -2, 3]
}

expect arrange([]).is_empty()
expect arrange([matching("a"), matching("a")]) fails :duplicate_name("a")
expect arrange([Signature { name: "a", any_of: [] }]) fails :no_alternatives("a")
expect arrange([matching("a", parent: "b"), matching("b", parent: "c")]) fails :unknown_parent("b")
expect arrange([matching("a", parent: "a")]) fails :parent_cycle("a")

test "a cycle is blamed on a type that's in it" {
  expect arrange([
    matching("a", parent: "b"),
    matching("b", parent: "c"),
    matching("c", parent: "c"),
  ]) fails :parent_cycle("c")
}

test "a cycle is refused even if it takes in the whole table, and a line that long isn't" {
  size = each(1, 2, 30)
  var chain = List.filled_by(size, index => matching("{index}", parent: "{(index + 1) % size}"))
  expect arrange(chain) fails :parent_cycle(_)
  chain[size - 1].parent = none
  expect arrange(chain).last()?.rank.size == size
}

// A sort may treat short lists differently, and so be stable only for them.
test "types of one depth keep their order, however many there are" {
  size = each(3, 21, 100, 1000)
  listed = List.filled_by(
    size,
    index => matching("{index}", parent: if index % 3 == 0 { "1" } else { none }),
  )
  roots = listed.filter(signature => signature.parent is none)
  subtypes = listed.filter(signature => signature.parent is not none)
  expect arrange(listed).map(entry => entry.signature.name)
    == (roots + subtypes).map(signature => signature.name)
}

test "a refusal says what's wrong, and with which type" {
  expect "{InvalidTable.duplicate_name("a")}" == "there's more than one signature named a"
  expect "{InvalidTable.no_alternatives("a")}" == "a has no alternatives, so it could never match"
  expect "{InvalidTable.unknown_parent("a")}" == "the parent of a isn't in the table"
  expect "{InvalidTable.parent_cycle("a")}" == "a is its own ancestor"
  expect "{InvalidTable.no_previous_test("a")}"
    == "an alternative of a begins with a test from the previous one"
}

// Returns the names of a type's ancestors, and goes round a cycle at least once.
fn ancestors(start: Text, signatures: [Signature]) -> List<Text> {
  var names = List<Text>()
  for _ in signatures {
    current = signatures.first_where(other => other.name == (names.last() else start))
    names.push(current?.parent else break)
  }

  names
}

test "each table of four types is accepted, or else blamed on a type that's at fault" {
  // A parent of 4 isn't in the table, and 5 stands for no parent.
  parents = [each(0..6), each(0..6), each(0..6), each(0..6)]
  signatures = List.filled_by(4, index => {
    matching("{index}", parent: if parents[index] == 5 { none } else { "{parents[index]}" })
  })

  orphans = signatures.filter(one => one.parent == "4")
  cyclic = signatures.filter(one => ancestors(one.name, signatures).has(one.name))
  entries = arrange(signatures) catch problem {
    expect match problem {
      :unknown_parent(name) => orphans.any(one => one.name == name)
      :parent_cycle(name) => cyclic.any(one => one.name == name)
      :duplicate_name(_) | :no_alternatives(_) | :no_previous_test(_) => false
    }

    return
  }

  expect orphans.is_empty() and cyclic.is_empty() and entries.size == 4
}
