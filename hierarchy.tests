fn named(name: Str, take parent: Text? = none, priority: Int = 0) -> Signature {
  Signature { name, any_of: [[]], parent, priority }
}

test "subtypes may be listed before their parents" {
  entries = arrange([
    named("svg", "xml", 3),
    named("epub", "zip"),
    named("xml", "text", -2),
    named("zip"),
    named("text", none, 1),
  ])

  expect entries.map(entry => entry.signature.name) == ["zip", "text", "epub", "xml", "svg"]
  expect entries.map(entry => entry.parent) == [none, none, 0, 1, 3]
  expect entries[4].rank == [1, -2, 3]
}

expect arrange([]).is_empty()
expect arrange([named("a"), named("a")]) fails :duplicate_name("a")
expect arrange([Signature { name: "a", any_of: [] }]) fails :no_alternatives("a")
expect arrange([named("a", "b"), named("b", "c")]) fails :unknown_parent("b")
expect arrange([named("a", "a")]) fails :parent_cycle("a")

test "a cycle is blamed on a type that's in it" {
  expect arrange([named("a", "b"), named("b", "c"), named("c", "c")]) fails :parent_cycle("c")
}
