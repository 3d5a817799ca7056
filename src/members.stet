// The office's members. The operator lists them, so they only change when the server starts.
import server/store
import ./names { Name }

pub const max_members = 1_000

// A former member keeps their row, so that their name goes on meaning them.
data Member { is_current: Bool }

pub type Members { rows: store.Table<Name, Member> = store.Table() }
pub Members is store.Tables

pub fn Members.new() -> Members { Members {} }

// Former members' names, which may have been given to newcomers.
pub data Unconfirmed { names: List<Name> }

// `returning` has the names that the operator has confirmed to be the same people as before.
pub fn Members.check_confirmed(self, names: [Name], returning: [Text]) {
  unconfirmed =
    names.filter(name => @was_ever(name) and not @is_current(name) and not returning.has(name))
  if not unconfirmed.is_empty() { fail Unconfirmed { names: unconfirmed } }
}

pub fn Members.set_current(edit self, names: [Name], returning: [Text] = []) {
  spec before = old self

  // **Rule 9.** A name that was dropped stays a former member's until it's confirmed.
  claim every name: Name {
    if before.is_former(name) and not returning.has(name) { @is_former(name) }
  }

  // Nothing else is refused, and a refusal changes nothing.
  claim succeeds == every name in names { returning.has(name) or not before.is_former(name) }
  claim if fails { identical(self, before) }
  claim if succeeds {
    every name: Name {
      @has(name) == names.has(name) and @has_had(name) == (before.has_had(name) or names.has(name))
    }
  }

  @check_confirmed(names, returning)
  for name in @current() {
    _ = @rows.update(name, member => { member.is_current = false })
  }

  for name in names {
    if not @rows.update(name, member => { member.is_current = true }) {
      @rows.insert(name, Member { is_current: true })
    }
  }
}

pub spec fn Members.has(self, name: Name) -> Bool {
  @rows.row(name) is some(member) and member.is_current
}

pub spec fn Members.has_had(self, name: Name) -> Bool { @rows.row(name) is not none }

spec fn Members.is_former(self, name: Name) -> Bool { @has_had(name) and not @has(name) }

pub fn Members.is_current(self, name: Name) -> Bool {
  claim result == @has(name)

  @rows.get(name)?.is_current == true
}

pub fn Members.was_ever(self, name: Name) -> Bool { @rows.has(name) }

// Returns the names in alphabetical order.
pub fn Members.current(self) -> List<Name> {
  // It has each current member once, and nobody else.
  claim every name: Name { result.has(name) == @has(name) }
  claim every j in 0..result.size {
    every i in 0..j { result[i] != result[j] }
  }

  @rows.all().keys().filter(name => @is_current(name))
}
