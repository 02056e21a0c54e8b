// Tells which route is which as they're renamed, for a choice that's kept outside the plan.

// A name, and how many renames there had been when it last came free.
pub data RouteId { name: Text, since: Int }

// It has only the names that a rename has given or freed.
pub type RouteIds { ids: Map<Text, RouteId>, renames: Size }

pub fn RouteIds.new() -> RouteIds { RouteIds { ids: Map(), renames: 0 } }

pub fn RouteIds.for_name(self, name: Str) -> RouteId {
  @ids.get(name) else RouteId { name, since: 0 }
}

pub fn RouteIds.rename(edit self, name: Str, new_name: Str) {
  claim @for_name(new_name) == (old self).for_name(name)
  claim every other: Text {
    other == name or other == new_name or @for_name(other) == (old self).for_name(other)
  }

  id = @for_name(name)
  @renames += 1
  @ids[name] = RouteId { name, since: @renames }
  @ids[new_name] = id
}

test "a name that's freed doesn't lead to the route that had it, or to one that's gone" {
  var ids = RouteIds()
  known = ["R3", "R4"].map(name => ids.for_name(name))
  ids.rename("R3", "R4")
  expect ids.for_name("R4") == known[0] and not known.has(ids.for_name("R3"))
}
