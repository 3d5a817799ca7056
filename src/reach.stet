// Works out whom the names in a message reach, and which of them go nowhere.
import ./attention { Mention }
import ./members { Members }
import ./names { Name }
import ./rooms { Room }
import ./teams { Teams }

// Returns the people whom these names reach, and how.
pub fn resolve(names: [Name], members: Members, teams: Teams) -> Map<Name, Mention> {
  // A mention is personal exactly if it has the member's own name.
  claim every person: Name {
    (result.get(person) is some(:personal)) == (names.has(person) and members.has(person))
  }

  // Everyone in a team that's named is reached, and a team that's given as the reason has them.
  claim every team in names {
    every person: Name {
      if teams.has_in(person, team) { result.has(person) }
    }
  }

  claim every person, mention in result {
    if mention is :team(team) { names.has(team) and teams.has_in(person, team) }
  }

  var reached = Map<Name, Mention>()
  for person, team in teams.people_in(names) { reached[person] = :team(team) }

  for name in names {
    if members.is_current(name) { reached[name] = :personal }
  }

  reached
}

// Whether the name means no current member, or means one who is outside a private room.
pub spec fn is_unreached(name: Name, members: Members, teams: Teams, room: Room) -> Bool {
  not (any person: Name { members.has(person) and teams.means(name, person) })
    or (room.visibility is :private and any person: Name {
      members.has(person) and teams.means(name, person) and not room.members.has(person)
    })
}

pub fn unreached(names: [Name], members: Members, teams: Teams, room: Room) -> List<Name> {
  claim result == names.filter(name => is_unreached(name, members, teams, room))

  if names.is_empty() { return [] }

  people = members.current()
  everyone = Set.of(people)
  outsiders = Set.of(people.filter(person => not room.may_read(person)))
  with_members = teams.with_any_of(names, everyone)
  with_outsiders = teams.with_any_of(names, outsiders)
  prove every person: Name {
    everyone.has(person) == members.has(person)
      and outsiders.has(person)
        == (members.has(person) and room.visibility is :private and not room.members.has(person))
  }

  prove every name in names {
    is_unreached(name, members, teams, room)
      == (not (everyone.has(name) or with_members.has(name))
        or outsiders.has(name)
        or with_outsiders.has(name))
  }

  names.filter(name => {
    means_member = everyone.has(name) or with_members.has(name)
    not means_member or outsiders.has(name) or with_outsiders.has(name)
  })
}
