// Teams of people and of other teams. A team only decides whom a mention reaches, and never gives
// access to a room.
part proofs/teams

import server/store
import ./members { Members }
import ./names { Name }
import ./refusal { Refusal }

const max_teams = 1_000
const max_teams_per_creator = 200

// `people` and `teams` are the ones that are directly in it.
pub data Team { creator: Name, people: Set<Name> = Set(), teams: Set<Name> = Set() }

data TeamIndexes { creator: store.Index<Name> }

TeamIndexes is store.Indexes<Name, Team> {
  fn add_keys(edit self, _name: Name, team: Team) { @creator.add(team.creator) }
}

pub type Teams { pub readonly rows: store.Table<Name, Team, store.InMemory, TeamIndexes> }
pub Teams is store.Tables

pub fn Teams.new() -> Teams { Teams { rows: store.Table() } }

// ## Reading

pub fn Teams.get(self, name: Name) -> Team { @rows.get(name) else fail Refusal.no_such_team }

pub spec fn Teams.nests(self, outer: Name, inner: Name) -> Bool {
  @rows.row(outer) is some(team) and team.teams.has(inner)
}

// Whether `inner` is `outer`, or is nested in it no more than `depth` teams down.
spec fn Teams.nests_within(self, outer: Name, inner: Name, depth: Int) -> Bool {
  decreases depth

  if inner == outer { return true }
  depth > 0 and any parent: Name {
    @nests(parent, inner) and @nests_within(outer, parent, depth - 1)
  }
}

// A spec's number has no limit, where `any depth: Int` would stop at 64 bits.
spec data Depth { levels: Int }

pub spec fn Teams.encloses(self, outer: Name, inner: Name) -> Bool {
  opaque
  any depth: Depth { @nests_within(outer, inner, depth.levels) }
}

pub spec fn Teams.lists(self, team: Name, person: Name) -> Bool {
  @rows.row(team) is some(row) and row.people.has(person)
}

// Whether the person is in this team, or in one that's nested in it at any depth.
pub spec fn Teams.has_in(self, person: Name, team: Name) -> Bool {
  opaque
  any inner: Name { @encloses(team, inner) and @lists(inner, person) }
}

// Whether this is the person's own name, or that of a team that has them.
pub spec fn Teams.means(self, name: Name, person: Name) -> Bool {
  name == person or @has_in(person, name)
}

pub spec fn Teams.has_any_in(self, people: Set<Name>, team: Name) -> Bool {
  any person: Name { people.has(person) and @has_in(person, team) }
}

spec fn Teams.is_covered(self, found: Map<Name, Name>, name: Name) -> Bool {
  found.has(name) or @rows.row(name) is none
}

// Returns these teams and all that are nested in them, each with the first of `names` that has it.
// Each team is visited once, however many ways lead to it.
fn Teams.with_nested(self, names: [Name]) -> Map<Name, Name> {
  // No nested team is missed, however deep it is.
  claim every name in names { @is_covered(result, name) }
  claim every outer: Name, inner: Name {
    if result.has(outer) and @nests(outer, inner) { @is_covered(result, inner) }
  }

  // None is added, and each is given with a name that really encloses it.
  claim every team, outermost in result { names.has(outermost) and @encloses(outermost, team) }

  var found = Map<Name, Name>()
  for done, outermost in names {
    var pending: List<Name> = [outermost]
    proof encloses_itself(self, outermost)
    while pending.pop() is some(name) {
      invariant every earlier in names[..done] { @is_covered(found, earlier) }
      invariant @is_covered(found, outermost) or pending.has(outermost)
      invariant every outer: Name, inner: Name {
        if found.has(outer) and @nests(outer, inner) {
          @is_covered(found, inner) or pending.has(inner)
        }
      }

      invariant every team, first in found { names.has(first) and @encloses(first, team) }
      invariant every team in pending { @encloses(outermost, team) }

      if found.has(name) { continue }
      team = @rows.get(name) else continue
      found[name] = outermost
      proof encloses_nested(self, outermost, name)
      pending.append(team.teams.keys())
    }
  }

  found
}

// Returns everyone in these teams at any depth, each with the first of `names` that has them.
// A name that isn't a team's has nobody in it.
pub fn Teams.people_in(self, names: [Name]) -> Map<Name, Name> {
  // Nobody is missed and nobody is added.
  claim every team in names {
    every person: Name {
      if @has_in(person, team) { result.has(person) }
    }
  }

  claim every person, team in result { names.has(team) and @has_in(person, team) }

  found = @with_nested(names)
  prove every team in names {
    every inner: Name {
      if @encloses(team, inner) { @is_covered(found, inner) }
    }
  } by {
    covers_enclosed(self, found, team)
  }

  var people = Map<Name, Name>()
  for name, outermost in found {
    invariant every team: Name, person: Name {
      if found.has(team) and not _rest.has(team) and @lists(team, person) { people.has(person) }
    }

    spec earlier = people
    team = @rows.get(name) else panic("with_nested only returns teams")
    for person in team.people {
      invariant every other: Name {
        if earlier.has(other) or (team.people.has(other) and not _rest.has(other)) {
          people.has(other)
        }
      }

      if not people.has(person) { people[person] = outermost }
    }
  }

  people
}

spec fn is_under(parents: Map<Name, List<Name>>, inner: Name, outer: Name) -> Bool {
  parents.get(inner) is some(outers) and outers.has(outer)
}

// Returns, for each team that's directly in any of `outers`, those that it's directly in.
fn Teams.parents_among(self, outers: [Name]) -> Map<Name, List<Name>> {
  claim every inner: Name, outer: Name {
    is_under(result, inner, outer) == (outers.has(outer) and @nests(outer, inner))
  }

  var parents = Map<Name, List<Name>>()
  for done, name in outers {
    invariant every inner: Name, outer: Name {
      is_under(parents, inner, outer) == (outers[..done].has(outer) and @nests(outer, inner))
    }

    spec earlier = parents
    team = @rows.get(name) else panic("with_nested only returns teams")
    for nested in team.teams {
      invariant every inner: Name, outer: Name {
        is_under(parents, inner, outer)
          == (is_under(earlier, inner, outer)
            or (outer == name and @nests(name, inner) and not _rest.has(inner)))
      }

      parents.get_or_insert(nested, []).push(name)
    }
  }

  parents
}

// Returns those of these teams, and of the teams nested in them, that have any of `people` at any
// depth. It works upward from where the people are, since going down from each name in turn would
// visit a team once for every name that has it.
pub fn Teams.with_any_of(self, names: [Name], people: Set<Name>) -> Set<Name> {
  claim every name in names { result.has(name) == @has_any_in(people, name) }

  if people.is_empty() { return Set() }

  nested = @with_nested(names)
  candidates = nested.keys()
  parents = @parents_among(candidates)
  var found = Set<Name>()
  var pending = candidates.filter(name => @lists_any(name, people))
  proof have_whom_they_list(self, people)
  while pending.pop() is some(name) {
    invariant every team in pending { @has_any_in(people, team) }
    invariant every team in found { @has_any_in(people, team) }
    invariant every team: Name, person: Name {
      if nested.has(team) and people.has(person) and @lists(team, person) {
        found.has(team) or pending.has(team)
      }
    }

    invariant every outer: Name, inner: Name {
      if found.has(inner) and nested.has(outer) and @nests(outer, inner) {
        found.has(outer) or pending.has(outer)
      }
    }

    proof parents_have_them_too(self, people, name)
    if found.add(name) and parents.get(name) is some(outers) { pending.extend(outers) }
  }

  prove every name in names {
    if @has_any_in(people, name) { found.has(name) }
  } by {
    climbs_to_outer(self, nested, found, people, name)
  }

  found
}

fn Teams.lists_any(self, name: Name, people: Set<Name>) -> Bool {
  claim result == any person: Name { people.has(person) and @lists(name, person) }

  @rows.get(name) is some(team) and team.people.has_any(people)
}

// ## Changing

pub fn Teams.create(edit self, members: Members, creator: Name, name: Name) {
  if @rows.has(name) or members.was_ever(name) { fail Refusal.name_taken }
  if @rows.size() >= max_teams
      or @rows.count_by(it => it.creator, creator) >= max_teams_per_creator {
    fail Refusal.too_many
  }

  @rows.insert(name, Team { creator })
}

pub spec fn Teams.may_change(self, editor: Name, name: Name) -> Bool {
  @rows.row(name) is some(team) and (team.creator == editor or @has_in(editor, name))
}

// Fails unless `editor` created the team, or is in it at any depth.
fn Teams.get_for_editor(self, editor: Name, name: Name) -> Team {
  claim succeeds == @may_change(editor, name)
  claim if succeeds { @rows.row(name) is some(row) and identical(result, row) }

  team = @get(name)
  if team.creator != editor and not @people_in([name]).has(editor) { fail Refusal.not_yours }
  team
}

// `entry` is a person or another team.
pub fn Teams.add(edit self, members: Members, editor: Name, name: Name, entry: Name) {
  spec before = old self
  spec is_team = before.rows.row(entry) is not none

  // A team can't come to contain itself.
  claim succeeds
    == (before.may_change(editor, name)
      and if is_team { not before.encloses(entry, name) } else { members.has(entry) })

  claim @rows.differs_only_at(before.rows, name)

  var team = @get_for_editor(editor, name)
  if @rows.has(entry) {
    nested = @with_nested([entry])
    proof covers_enclosed(self, nested, entry)
    if nested.has(name) { fail Refusal.cycle }
    team.teams.add(entry)
  } else {
    if not members.is_current(entry) { fail Refusal.no_such_person }
    team.people.add(entry)
  }

  @rows.put(name, team)
}

pub fn Teams.remove(edit self, editor: Name, name: Name, entry: Name) {
  spec before = old self

  claim succeeds
    == (before.may_change(editor, name)
      and (before.lists(name, entry) or before.nests(name, entry)))
  claim @rows.differs_only_at(before.rows, name)

  var team = @get_for_editor(editor, name)
  if not team.people.swap_remove(entry) and not team.teams.swap_remove(entry) {
    fail Refusal.not_in_team
  }

  @rows.put(name, team)
}

pub fn Teams.delete(edit self, editor: Name, name: Name) {
  spec before = old self

  claim succeeds == before.may_change(editor, name)
  claim if succeeds {
    every team: Name {
      @rows.row(team)?.creator == if team == name { none } else { before.rows.row(team)?.creator }
    }
  }

  claim if succeeds {
    every team: Name, entry: Name {
      @lists(team, entry) == (before.lists(team, entry) and team != name)
        and @nests(team, entry) == (before.nests(team, entry) and team != name and entry != name)
    }
  }

  _ = @get_for_editor(editor, name)
  @rows.remove(name)

  // Otherwise a new team with the same name would be nested where this one was.
  others = @rows.all().keys()
  for done, outer in others {
    invariant every team: Name {
      @rows.row(team)?.creator == if team == name { none } else { before.rows.row(team)?.creator }
    }

    invariant every team: Name, entry: Name {
      @lists(team, entry) == (before.lists(team, entry) and team != name)
        and @nests(team, entry)
          == (before.nests(team, entry)
            and team != name
            and not (entry == name and others[..done].has(team)))
    }

    if @get(outer).teams.has(name) {
      _ = @rows.update(outer, team => { team.teams.swap_remove(name) })
    }
  }
}
