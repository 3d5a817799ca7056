// Finds the operator's slips in TOKENS. `config.Tokens` keeps neither the tokens nor their order,
// so the setting is read here too. Whatever isn't a pair at all is left for the library to refuse.
import json
import settings

data Pair { name: List<u8>, token: List<u8> }

table Mistake    | description: Literal {
  colon_in_token | "has a colon in its token. Is a comma missing?"
  short_token    | "needs a token with more bytes than its name. Is it the wrong way round?"
  repeated_name  | "repeats the name of an earlier pair. Each name may appear only once"
}

// Either half of a pair may be a secret, so this has neither. `place` counts from 1.
pub type Slip { place: Int, mistake: Mistake }

pub fn Slip.describe(self) -> LogLine { "pair {@place} in TOKENS {@mistake.description}" }

pub fn slip_in(setting: settings.Secret) -> Slip? {
  first_slip(pairs_in(setting.expose().exact_bytes()))
}

// What isn't a pair is none, so that the others keep their places.
fn pairs_in(list: [u8]) -> List<Pair?> {
  if list.trim_start().starts_with("\{") and list.has('"') { return json_pairs_in(list) }

  list.split(',').map(item => {
    (name, token) = item.cut(':')
    Pair { name, token: try token }
  })
}

fn json_pairs_in(list: [u8]) -> List<Pair?> {
  document = json.parse_with(list, json.Options { allow_duplicates: true }) catch _ { return [] }
  members = document.root().as_object() else return []
  members.map(member => Pair { name: (try member.value.as_text()).bytes, token: member.name.bytes })
}

// **Rule 15.** A colon in a token could hide another pair, and a repeated name has two tokens.
spec fn is_good(pairs: [Pair?], index: Int) -> Bool {
  some(some(pair)) = pairs.get(index) else return true
  not pair.token.has(':')
    and pair.token.size > pair.name.size
    and every i in 0..index { pairs[i]?.name != some(pair.name) }
}

fn first_slip(pairs: [Pair?]) -> Slip? {
  claim (result is none) == every i in 0..pairs.size { is_good(pairs, i) }
  claim if result is some(slip) {
    1 <= slip.place <= pairs.size and not is_good(pairs, slip.place - 1)
  }

  var names = Set<List<u8>>()
  for index, item in pairs {
    invariant every name: List<u8> {
      names.has(name) == any i in 0..index { pairs[i]?.name == some(name) }
    }

    pair = item else continue
    place = index + 1
    if pair.token.has(':') { return Slip { place, mistake: :colon_in_token } }
    if pair.token.size <= pair.name.size { return Slip { place, mistake: :short_token } }
    if not names.add(pair.name) { return Slip { place, mistake: :repeated_name } }
  }

  none
}

// **Rule 14.** Wherever a pair stands, and whatever is beside it, it isn't good both ways round.
pub proof fn swaps_are_refused(pairs: [Pair?], swapped: [Pair?], pair: Pair) {
  require pairs.has(pair), swapped.has(Pair { name: pair.token, token: pair.name })

  claim first_slip(pairs) is not none or first_slip(swapped) is not none
}
