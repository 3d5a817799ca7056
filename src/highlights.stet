// Who has ever been highlighted for each message. It's kept for good, so that no edit highlights
// someone a second time, and `mentions` lists it. What they have yet to read is in unreads.stet.
import server/store
import ./attention { Mention }
import ./messages { MessageId }
import ./names { Name }

// Each person's highlights are numbered from 1, in the order that they were made.
pub data Highlight { number: Int, mention: Mention }

data HighlightIndexes { person_and_number: store.Index<(Name, Int)> }

HighlightIndexes is store.Indexes<(MessageId, Name), Highlight> {
  fn add_keys(edit self, key: (MessageId, Name), highlight: Highlight) {
    @person_and_number.add((key.1, highlight.number))
  }
}

pub type Highlights {
  pub readonly rows: store.Table<(MessageId, Name), Highlight, store.OnDisk, HighlightIndexes>,
  counts: store.Table<Name, Int>,
}

pub Highlights is store.Tables

pub fn Highlights.new() -> Highlights { Highlights { rows: store.Table(), counts: store.Table() } }

pub spec fn Highlights.has(self, message: MessageId, person: Name) -> Bool {
  @rows.row((message, person)) is not none
}

// Panics if the person has already been highlighted for this message.
pub fn Highlights.add(edit self, message: MessageId, person: Name, mention: Mention) {
  claim @rows.differs_only_at(old @rows, (message, person))
  claim @rows.row((message, person))?.mention == some(mention)

  number = (@counts.get(person) else 0) + 1
  @counts.put(person, number)
  @rows.insert((message, person), Highlight { number, mention })
}

pub fn Highlights.people_for(self, message: MessageId) -> Set<Name> {
  claim every person: Name { result.has(person) == @has(message, person) }

  Set.of(@rows.all().under(message).keys().map(((_, person)) => person))
}

// Returns a person's highlights, newest first, leaving out those that `show` returns none for.
pub fn Highlights.page<T: Owned>(
  self,
  person: Name,
  before: Int,
  limit: Int,
  show: fn(MessageId, Highlight) -> T?,
) -> List<T> {
  var shown = List<T>()
  for row in @rows
      .all_by(it => it.person_and_number)
      .under(person)
      .before((person, before))
      .reversed() {
    if shown.size == limit { break }
    shown.push(show(row.key().0, row.value()) else continue)
  }

  shown
}
