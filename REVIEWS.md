# Reviews

## 2027-01-07, of 16ece01

### Bugs
**1. A very large backlog can't be cleared in parts, and trying resets the connection.** It took a million unread messages or more, and a limit on memory. Nothing was lost, and the server stayed up.
- **Input.** Forty members each send `create wN public`, `invite wN bob`, and `post wN hi` 100,000 times, so Bob has 4,000,000 unread messages. Restart with `STET_MEMORY=1G`, which stands in for a container's limit. Bob sends `seen all 1`.
- **The right answer** is `ok`, with one message cleared. README.md says "There's no limit on unread messages" and "clear millions in parts, by NUMBER". Failing that, it should be `error try_later`, or a `bye`.
- **What it did.** It reset the connection with no reply and no `bye`, logged `task stopped: Memory`, and cleared nothing. So did `seen all 1000`, `seen room w3 1000` and `seen all`. That leaves Bob `seen ID`, for each of 4,000,000 threads. `unread` worked, in under 100 MB.
- **Smaller cases.** Clearing one message failed in the same way with 2,000,000 unread in 512M, and with 1,000,000 in 256M. It worked with 1,000,000 in 512M.
- **With no limit on memory,** `seen all 1` took 2 s and a peak of 640 MB, and another member's post waited for it.

### For the owner to decide
I saw each of these. README.md or NOTES.md allows most of them, but they could hurt a user.
1. **A muted room isn't silent,** though the ticket asks for no line from it. After Bob's `mute lobby`, Ann's `post lobby hi @bob` highlights him, and every later reply in that thread reaches him and becomes unread. A mention of his team, and the replies to his own post, get through too. This is the open question in NOTES.md.
2. **Anyone can end my mute of a public room.** Cy sends `join lobby`, `remove lobby bob` and `invite lobby bob`. Bob is unmuted, and isn't told.
3. **A name that's handed on with no start in between keeps its private rooms.** After a restart with a new token for `bob`, its holder read `hr`, with no warning.
4. **The last `leave` of a private room loses its history for good,** and gets a plain `ok`. The name stays taken.
5. **Some mentions are lost without a word.** `请@bob看` and `@bobさん` don't highlight Bob, and the reply has no `unreached`.
6. **Some links and addresses interrupt people,** though README.md says that they don't. `https://x.example/a,b/@bob` and `https://en.wikipedia.org/wiki/A_(b)/@bob` highlight Bob, as NOTES.md allows. So do `@bob.smith` and `npm i @bob/cli`. `*@ops.example` and the rare but valid address `"jo x"@ops.example` highlight the team `ops`.
7. **Any member can take a newcomer's name.** After `team create di`, a start with `di` in TOKENS exits with 2. The operator can't delete the team.
8. **A journal that's cut short after a crash opens as if it were whole.** With the killed server's `state.1` cut in half, it started with 91 of 200 confirmed messages, and logged only that it had removed 212 bytes. The store takes that for a torn write, so a half-copied data folder could go unnoticed. The same cut after a clean stop exits with 4.

### What else I tried, and found right
- About 85,000 random requests to the built server, against a separate model written from README.md, comparing every reply and live line. They had mutes, nested teams, edits, paging, kills and former members.
- Twelve writers at once, through eleven kills or shutdowns and restarts. No confirmed post was lost, out of tens of thousands. Also a second sign-in, a slow reader, and a request cut short.
- Odd text, numbers at their limits, CRLF, and lines that are too long.
- Data files that were cut, changed or removed, a folder that was replaced while in use or reached through a link, and two servers on one folder.
- 1,000 members, 1,000 teams and nearly 10,000 rooms. The slowest request was `mentions`, at 2.5 s, for someone removed from a room of 1,000 that had highlighted them 100,000 times.

`bye idle` counts its 30 s from the last byte, so a stranger who sent a byte every 20 s was still there after 80 s. That's the server library's way, so I don't count it.
