// Lemmas that tie the search for nested teams to what nesting means.
part of teams

proof fn encloses_itself(teams: Teams, team: Name) { claim teams.encloses(team, team) }

proof fn encloses_nested(teams: Teams, outer: Name, parent: Name) {
  require teams.encloses(outer, parent)
  claim every inner: Name {
    if teams.nests(parent, inner) { teams.encloses(outer, inner) }
  }

  prove every depth: Depth, inner: Name {
    if teams.nests_within(outer, parent, depth.levels) and teams.nests(parent, inner) {
      teams.encloses(outer, inner)
    }
  } by {
    prove teams.nests_within(outer, inner, Depth { levels: max(depth.levels, 0) + 1 }.levels)
  }
}

spec fn Teams.is_closed(self, found: Map<Name, Name>) -> Bool {
  every outer: Name, inner: Name {
    if found.has(outer) and @nests(outer, inner) { @is_covered(found, inner) }
  }
}

// If `found` has a team, and the teams directly in each of its teams, it has those at any depth.
proof fn covers_enclosed(teams: Teams, found: Map<Name, Name>, outer: Name) {
  require teams.is_covered(found, outer), teams.is_closed(found)
  claim every inner: Name {
    if teams.encloses(outer, inner) { teams.is_covered(found, inner) }
  }

  prove every depth: Depth, inner: Name {
    if teams.nests_within(outer, inner, depth.levels) { teams.is_covered(found, inner) }
  } by {
    covers_to_depth(teams, found, outer, depth.levels)
  }
}

proof fn covers_to_depth(teams: Teams, found: Map<Name, Name>, outer: Name, depth: Int) {
  require teams.is_covered(found, outer), teams.is_closed(found)
  decreases depth
  claim every inner: Name {
    if teams.nests_within(outer, inner, depth) { teams.is_covered(found, inner) }
  }

  if depth > 0 { covers_to_depth(teams, found, outer, depth - 1) }
}

// ## Going upward

proof fn have_whom_they_list(teams: Teams, people: Set<Name>) {
  claim every team: Name, person: Name {
    if people.has(person) and teams.lists(team, person) { teams.has_any_in(people, team) }
  }
}

proof fn parents_have_them_too(teams: Teams, people: Set<Name>, inner: Name) {
  require teams.has_any_in(people, inner)
  claim every outer: Name {
    if teams.nests(outer, inner) { teams.has_any_in(people, outer) }
  }

  prove every outer: Name, deep: Name, depth: Depth {
    if teams.nests(outer, inner) and teams.nests_within(inner, deep, depth.levels) {
      teams.encloses(outer, deep)
    }
  } by {
    parent_encloses_to_depth(teams, outer, inner, depth.levels)
  }
}

proof fn parent_encloses_to_depth(teams: Teams, outer: Name, inner: Name, depth: Int) {
  require teams.nests(outer, inner)
  decreases depth
  claim every deep: Name {
    if teams.nests_within(inner, deep, depth) { teams.encloses(outer, deep) }
  }

  prove every parent: Name, deep: Name {
    if teams.encloses(outer, parent) and teams.nests(parent, deep) { teams.encloses(outer, deep) }
  } by {
    encloses_nested(teams, outer, parent)
  }

  if depth > 0 { parent_encloses_to_depth(teams, outer, inner, depth - 1) }
}

// Whether `found` has each team of `nested` that one of its own is directly in.
spec fn Teams.is_closed_upward(self, nested: Map<Name, Name>, found: Set<Name>) -> Bool {
  every outer: Name, inner: Name {
    if found.has(inner) and nested.has(outer) and @nests(outer, inner) { found.has(outer) }
  }
}

// If `found` has the teams that list any of the people, and those that its own are directly in, it
// has those that have any of the people at any depth.
proof fn climbs_to_outer(
  teams: Teams,
  nested: Map<Name, Name>,
  found: Set<Name>,
  people: Set<Name>,
  outer: Name,
) {
  require teams.is_covered(nested, outer), teams.is_closed(nested)
  require teams.is_closed_upward(nested, found)
  require every team: Name, person: Name {
    if nested.has(team) and people.has(person) and teams.lists(team, person) { found.has(team) }
  }

  claim if teams.has_any_in(people, outer) { found.has(outer) }

  covers_enclosed(teams, nested, outer)
  prove every depth: Depth, inner: Name {
    if teams.nests_within(outer, inner, depth.levels) and found.has(inner) { found.has(outer) }
  } by {
    climbs_from_depth(teams, nested, found, outer, depth.levels)
  }
}

proof fn climbs_from_depth(
  teams: Teams,
  nested: Map<Name, Name>,
  found: Set<Name>,
  outer: Name,
  depth: Int,
) {
  require teams.is_covered(nested, outer), teams.is_closed(nested)
  require teams.is_closed_upward(nested, found)
  decreases depth
  claim every inner: Name {
    if teams.nests_within(outer, inner, depth) and found.has(inner) { found.has(outer) }
  }

  if depth > 0 {
    covers_to_depth(teams, nested, outer, depth - 1)
    climbs_from_depth(teams, nested, found, outer, depth - 1)
  }
}
