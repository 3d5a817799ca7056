# Notes

## Open questions about the spec
None.

## What must always hold
1. Nobody outside a private room gets its words, whoever mentions them, and nothing that they receive depends on those words or on how many unread messages they have there. Gaps in their own NUMBERs may show what it sent them while they were in it.
2. I'm never highlighted twice for one message, live or as unread, even through overlapping teams or edits, or after I've cleared it.
3. Once I leave a thread, I hear nothing from it until I follow it again or am named personally. My own reply doesn't undo that, and nor does a mention of my team.
4. A mention reaches me if I may read it and rule 3 allows it, even through nested teams, and even if an edit added it.
5. Only a mention of me or of one of my teams interrupts me.
6. Replying to a thread follows it, unless I've chosen otherwise, and I get the replies in the threads that I follow.
7. Whatever the server has confirmed survives a crash.
8. Only someone in a room changes who is in it, except that anyone may join a public one. Such a change leaves everyone else's place in every room as it was.
9. A name that was dropped from the members never gets back in unless the operator confirms it.
10. If I mention a member who can't read my message, in person or through a team, the reply tells me so.
11. A new message or a mention that's due to me stays unread until I mark it seen or leave its thread, and nothing else is ever unread.
12. My mute changes nothing that anyone else gets or sees, and nothing that I get from other rooms.
13. Only I can mute a room for me, and it stays muted until I unmute it or am out of it.
14. If a pair in TOKENS is accepted, that pair written the wrong way round is refused, and no part of its token is shown or logged.
15. After a successful start, each pair in TOKENS is one member, and each member has one token.
16. However many unread messages I have, I can clear them in parts, and each `seen` clears all that it asks to or nothing.

## Other rules
- There are no administrators. The operator lists the members, and the people in a room or a team manage it.
- A room is never deleted, so one that everyone has left keeps its name and its place in the quotas. So does an empty team whose creator is no longer a member.
- `join` and `invite` succeed, and change nothing, for someone who is already in the room. But `invite` of a former member gets `error no_such_person`, even if they're still in the room.
- You go on following a room's threads after you leave it.
- A mute stops all but what rules 4 and 6 promise. So it stops an edit that adds no mention, even in a thread that you follow, while writing or being named in a muted room lets that thread's replies through.
- Anything that was due before a request took effect is sent before its reply.
- Mentioning yourself does nothing. What couldn't be a name, such as `@2nd` or `@josé`, isn't listed as unreached.
- An `@name` that touches a letter of any script isn't a mention, so `请@bob看` and `@bobさん` reach nobody, and the reply doesn't list them.
- A link runs from `://` over letters, digits and `/:.-_~?#=&%+@`, and anything else ends it.
- After a word and `-`, `_` or `+`, an `@` starts a mention unless a domain follows. So `thanks-@ann` is one, and `jo_@ops.example` isn't.
- When a message names several of your teams, the reason is the one that it names first.
- Deleting a team takes it out of the teams that it was in.
- A former member stays in their rooms and teams, and a team can't take their name.
- A start is successful once the server has opened its port and saved the members. One that can't listen drops nobody, adds nobody and confirms nobody.
- The place of a slip in TOKENS counts from 1. For a repeated name, it's the later pair's.
- `--returning` may be repeated. It confirms a name only if that start's TOKENS has it, spelled the same way.
- A line has the message's words as they are when it's sent, so a slow reader may see an edit early. Earlier versions aren't kept.
- An ID or a NUMBER above 9,223,372,036,854,775,807 gets `bad_number`.
