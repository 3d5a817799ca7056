// The rooms, who may read each one and who has muted it. Other modules can only change them through
// these methods.
import server/store
import ./names { Name }
import ./refusal { Refusal }

const max_rooms = 10_000
const max_rooms_per_creator = 500

pub type Visibility = public | private
pub data Room { visibility: Visibility, creator: Name, members: Set<Name> }

data RoomIndexes { creator: store.Index<Name> }

RoomIndexes is store.Indexes<Name, Room> {
  fn add_keys(edit self, _name: Name, room: Room) { @creator.add(room.creator) }
}

data Mute {}

// The mutes aren't part of a Room, which is copied for each line that's sent from it.
pub type Rooms {
  pub readonly rows: store.Table<Name, Room, store.InMemory, RoomIndexes>,
  mutes: store.Table<(Name, Name), Mute> = store.Table(),  // by the room and the person
}

pub Rooms is store.Tables

pub fn Rooms.new() -> Rooms { Rooms { rows: store.Table() } }

// ## Reading

pub fn Room.may_read(self, person: Name) -> Bool {
  claim result == not (@visibility is :private and not @members.has(person))

  @visibility is :public or @members.has(person)
}

// Whether the room exists, and is either public or has this person in it.
pub spec fn Rooms.is_open_to(self, person: Name, name: Name) -> Bool {
  @rows.row(name) is some(room) and (room.visibility is :public or room.members.has(person))
}

pub spec fn Rooms.has_in(self, person: Name, name: Name) -> Bool {
  @rows.row(name) is some(room) and room.members.has(person)
}

pub spec fn Rooms.is_muted_by(self, person: Name, name: Name) -> Bool {
  @mutes.row((name, person)) is not none
}

// To an outsider, a private room looks like one that doesn't exist.
pub fn Rooms.get_for(self, reader: Name, name: Name) -> Room? {
  claim (result is not none) == @is_open_to(reader, name)
  claim if result is some(room) { @rows.row(name) is some(row) and identical(room, row) }

  room = try @rows.get(name)
  if room.may_read(reader) { room } else { none }
}

pub fn Rooms.who_muted(self, name: Name) -> Set<Name> {
  claim every person: Name { result.has(person) == @is_muted_by(person, name) }

  Set.of(@mutes.all().under(name).keys().map(((_, person)) => person))
}

pub data ListedRoom { name: Name, visibility: Visibility, has_joined: Bool, is_muted: Bool }

pub fn Rooms.all_for(self, reader: Name) -> List<ListedRoom> {
  var found = List<ListedRoom>()
  for row in @rows.all() {
    room = row.value()
    if not room.may_read(reader) { continue }
    has_joined = room.members.has(reader)
    is_muted = @mutes.has((row.key(), reader))
    found.push(ListedRoom { name: row.key(), visibility: room.visibility, has_joined, is_muted })
  }

  found
}

// What a person is told of a request that's refused because someone isn't in the room.
pub spec fn Rooms.refusal_for(self, person: Name, name: Name) -> Refusal {
  if @is_open_to(person, name) { :not_in_room } else { :no_such_room }
}

// Fails unless the person is in the room.
pub fn Rooms.get_for_member(self, person: Name, name: Name) -> Room fails Refusal {
  claim succeeds == @has_in(person, name)
  claim if fails Refusal(reason) { reason == @refusal_for(person, name) }

  room = @get_for(person, name) else fail Refusal.no_such_room
  if not room.members.has(person) { fail Refusal.not_in_room }
  room
}

// ## Changing

// Whether everyone has the place that they had in every room, apart from `person` in `name`, and
// each room that there was is as public or private as it was.
spec fn Rooms.only_moved(self, before: Rooms, person: Name, name: Name) -> Bool {
  @rows.differs_only_at(before.rows, name)
    and (before.rows.row(name) is none
      or @rows.row(name)?.visibility == before.rows.row(name)?.visibility)
    and every other: Name {
      other == person or @has_in(other, name) == before.has_in(other, name)
    }
}

pub fn Rooms.create(edit self, creator: Name, name: Name, visibility: Visibility) {
  // Nobody gets into a room by creating it again.
  claim if (old @rows).row(name) is not none { fails }

  claim @only_moved(old self, creator, name)
  claim if succeeds {
    @has_in(creator, name) and @rows.row(name)?.visibility == some(visibility)
  }

  if @rows.has(name) { fail Refusal.name_taken }
  if @rows.size() >= max_rooms
      or @rows.count_by(it => it.creator, creator) >= max_rooms_per_creator {
    fail Refusal.too_many
  }

  @rows.insert(name, Room { visibility, creator, members: Set.of([creator]) })
}

pub fn Rooms.join(edit self, person: Name, name: Name) {
  // Nobody lets themselves into a private room.
  claim succeeds == (old self).is_open_to(person, name)
  claim succeeds or fails :no_such_room

  claim @only_moved(old self, person, name)
  claim if succeeds { @has_in(person, name) }

  var room = @get_for(person, name) else fail Refusal.no_such_room
  room.members.add(person)
  @rows.put(name, room)
}

pub fn Rooms.invite(edit self, host: Name, name: Name, guest: Name) {
  claim succeeds == ((old @rows).row(name) is some(room) and room.members.has(host))
  claim if fails Refusal(reason) { reason == (old self).refusal_for(host, name) }
  claim @only_moved(old self, guest, name)
  claim if succeeds { @has_in(guest, name) and @is_open_to(guest, name) }

  var room = @get_for_member(host, name)
  room.members.add(guest)
  @rows.put(name, room)
}

// To leave a room, a member removes themselves.
pub fn Rooms.remove(edit self, remover: Name, name: Name, person: Name) {
  // Only someone in a room removes a person from it.
  claim succeeds == ((old self).has_in(remover, name) and (old self).has_in(person, name))
  claim if fails Refusal(reason) { reason == (old self).refusal_for(remover, name) }

  claim @only_moved(old self, person, name)
  claim if succeeds {
    @rows.row(name) is some(room) and not room.members.has(person)
  }

  // That ends their mute, and no other.
  claim @mutes.differs_only_at(old @mutes, (name, person))
  claim if succeeds { not @is_muted_by(person, name) }

  var room = @get_for_member(remover, name)
  if not room.members.swap_remove(person) { fail Refusal.not_in_room }
  @rows.put(name, room)
  @mutes.remove((name, person))
}

pub fn Rooms.set_muted(edit self, person: Name, name: Name, is_muted: Bool) {
  claim succeeds == (old self).has_in(person, name)
  claim if fails Refusal(reason) { reason == (old self).refusal_for(person, name) }
  claim identical(@rows, old @rows) and @mutes.differs_only_at(old @mutes, (name, person))
  claim if succeeds { @is_muted_by(person, name) == is_muted }

  _ = @get_for_member(person, name)
  if is_muted { @mutes.put((name, person), Mute {}) } else { @mutes.remove((name, person)) }
}
