// Remembers which rooms are open to one person, for a walk that asks about the same ones many
// times. Looking a room up copies its members.
import ./names { Name }
import ./rooms { Rooms }

pub type OpenRoomCache {
  pub readonly rooms: read Rooms,
  pub readonly person: Name,
  answers: Map<Name, Bool> = Map(),
}
  claim every room, is_open in @answers { is_open == @rooms.is_open_to(@person, room) }

pub fn OpenRoomCache.new(rooms: Rooms, person: Name) -> OpenRoomCache {
  OpenRoomCache { rooms, person }
}

pub fn OpenRoomCache.has(edit self, room: Name) -> Bool {
  claim result == @rooms.is_open_to(@person, room)

  if @answers.get(room) is some(is_open) { return is_open }

  is_open = @rooms.get_for(@person, room) is not none
  @answers[room] = is_open
  is_open
}
