# Notes

## Open questions about the spec
- **Does being named bring back someone who left a thread, or reach them just once?** The spec says that they stay out "until" they're named, so it brings them back, and they get the later replies quietly. It's the only automatic thing that ends a choice to leave.
- **Is a follower highlighted for a reply?** No. Only a mention interrupts, and following delivers quietly.
- **Does a mention reach someone who hasn't joined a public room?** Yes, in person or through a team, since they may read it anyway.
- **Who are the members, and who is in charge?** The spec doesn't say. The operator lists the members and their tokens. There are no administrators: the people in a room or a team manage it.
- **May an outsider learn how busy private rooms are?** The spec only protects their words, so ids still run across all rooms, and their gaps count the private messages. Hiding that would take ids that are random or counted by room, which changes the protocol and the saved data. README.md lists what else shows, such as a private room's name.
- **Is `@name` a mention in a language that has no spaces?** Not if it touches a letter, so `请@bob看` and `@bobさん` reach nobody. The alternative is to let Chinese, Japanese and Thai letters set a mention apart, and then some addresses in those scripts would interrupt people.
- **Is `@name` a mention in code, or in a link without `://`?** Yes, so `npm i @ops/cli` and `blog.example/@ann` interrupt people. They look just like `@ann/bob` and `ann/@bob`, and ruling them out would lose those.
- **Should anyone be able to clear up?** Nobody can. A private room that everyone has left keeps its name and its place in the quotas. So does an empty team whose creator is no longer a member.
- **Should a member's pace be limited?** It isn't, so one member's flood can delay everyone and fill the disk. A room of 1,000 signed-in members takes about 40 new threads a second.

## What must always hold
1. Nobody outside a private room gets its words, whoever mentions them, and nothing that they receive depends on those words.
2. I'm never highlighted twice for one message, even through overlapping teams or edits.
3. Once I leave a thread, I hear nothing from it until I follow it again or am named personally. My own reply doesn't undo that, and nor does a mention of my team.
4. A mention reaches me if I may read it and rule 3 allows it, even through nested teams, and even if an edit added it.
5. Only a mention of me or of one of my teams interrupts me.
6. Replying to a thread follows it, unless I've chosen otherwise, and I get the replies in the threads that I follow.
7. Whatever the server has confirmed survives a crash.
8. Only someone in a room changes who is in it, except that anyone may join a public one. Such a change leaves everyone else's place in every room as it was.
9. A name that was dropped from the members never gets back in unless the operator confirms it.
10. If I mention a member who can't read my message, in person or through a team, the reply tells me so.

## Other rules
- `join` and `invite` succeed, and change nothing, for someone who is already in the room.
- A room is never deleted, and never changes between public and private. Once everyone has left a private room, nobody can read it again.
- Leaving a room doesn't change which of its threads you follow. A private room's threads are silent while you're out of it.
- A member is never sent their own message.
- Anything that was due before a request took effect is sent before its reply.
- Mentioning yourself does nothing. A name that's nobody's is sent as it was written. What couldn't be a name, such as `@2nd` or `@josé`, isn't listed as unreached.
- A link runs from `://` over letters, digits and `/:.-_~?#=&%+@`. Anything else ends it, so a mention can follow it after just a comma or a bracket.
- After a word and `-`, `_` or `+`, an `@` starts a mention unless a domain follows. So `thanks-@ann` is one, and `jo_@ops.example` isn't.
- When several mentions reach one person, the reason is their own name if it's there, and otherwise the first team in the message that has them.
- Deleting a team takes it out of the teams that it was in.
- A name is an identity. A former member stays in their rooms and teams, and a team can't take their name.
- A start is successful once the server has opened its port and saved the members. One that can't listen drops nobody, adds nobody and confirms nobody.
- `--returning` may be repeated. It confirms a name only if that start's TOKENS has it, spelled the same way.
- A line has the message's words as they are when it's sent, so a slow reader may see an edit early. Earlier versions aren't kept.
