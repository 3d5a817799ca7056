// Lemmas that tie the search for nested teams to what nesting means.
part of teams

proof fn encloses_itself(teams: Teams, team: Name) { claim teams.encloses(team, team) }

proof fn encloses_nested(teams: Teams, outer: Name, parent: Name) {
  require teams.encloses(outer, parent)
  claim every inner: Name {
    if teams.nests(parent, inner) { teams.encloses(outer, inner) }
  }

  prove every depth: Depth, inner: Name {
    if teams.nests_within(outer, parent, depth.levels) and teams.nests(parent, inner) {
      teams.encloses(outer, inner)
    }
  } by {
    prove teams.nests_within(outer, inner, Depth { levels: max(depth.levels, 0) + 1 }.levels)
  }
}

spec fn Teams.is_closed(self, found: Map<Name, Name>) -> Bool {
  every outer: Name, inner: Name {
    if found.has(outer) and @nests(outer, inner) { @is_covered(found, inner) }
  }
}

// If `found` has a team, and the teams directly in each of its teams, it has those at any depth.
proof fn covers_enclosed(teams: Teams, found: Map<Name, Name>, outer: Name) {
  require teams.is_covered(found, outer), teams.is_closed(found)
  claim every inner: Name {
    if teams.encloses(outer, inner) { teams.is_covered(found, inner) }
  }

  prove every depth: Depth, inner: Name {
    if teams.nests_within(outer, inner, depth.levels) { teams.is_covered(found, inner) }
  } by {
    covers_to_depth(teams, found, outer, depth.levels)
  }
}

proof fn covers_to_depth(teams: Teams, found: Map<Name, Name>, outer: Name, depth: Int) {
  require teams.is_covered(found, outer), teams.is_closed(found)
  decreases depth
  claim every inner: Name {
    if teams.nests_within(outer, inner, depth) { teams.is_covered(found, inner) }
  }

  if depth > 0 { covers_to_depth(teams, found, outer, depth - 1) }
}
