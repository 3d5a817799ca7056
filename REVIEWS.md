# Reviews

## 2027-01-07, of 16ece01

### Bugs
**1. A very large backlog can't be cleared in parts, and trying resets the connection.** It took a million unread messages or more, and a limit on memory. Nothing was lost, and the server stayed up.
- **Input.** Forty members each send `create wN public`, `invite wN bob`, and `post wN hi` 100,000 times, so Bob has 4,000,000 unread messages. Restart with `STET_MEMORY=1G`, which stands in for a container's limit. Bob sends `seen all 1`.
- **The right answer** is `ok`, with one message cleared. README.md says "There's no limit on unread messages" and "clear millions in parts, by NUMBER". Failing that, it should be `error try_later`, or a `bye`.
- **What it did.** It reset the connection with no reply and no `bye`, logged `task stopped: Memory`, and cleared nothing. So did `seen all 1000`, `seen room w3 1000` and `seen all`. That leaves Bob `seen ID`, for each of 4,000,000 threads. `unread` worked, in under 100 MB.
- **Smaller cases.** Clearing one message failed in the same way with 2,000,000 unread in 512M, and with 1,000,000 in 256M. It worked with 1,000,000 in 512M.
- **With no limit on memory,** `seen all 1` took 2 s and a peak of 640 MB, and another member's post waited for it.

### For the owner to decide
I saw each of these. README.md or NOTES.md allows most of them, but they could hurt a user.
1. **A muted room isn't silent,** though the ticket asks for no line from it. After Bob's `mute lobby`, Ann's `post lobby hi @bob` highlights him, and every later reply in that thread reaches him and becomes unread. A mention of his team, and the replies to his own post, get through too. This is the open question in NOTES.md.
2. **Anyone can end my mute of a public room.** Cy sends `join lobby`, `remove lobby bob` and `invite lobby bob`. Bob is unmuted, and isn't told.
3. **A name that's handed on with no start in between keeps its private rooms.** After a restart with a new token for `bob`, its holder read `hr`, with no warning.
4. **The last `leave` of a private room loses its history for good,** and gets a plain `ok`. The name stays taken.
5. **Some mentions are lost without a word.** `请@bob看` and `@bobさん` don't highlight Bob, and the reply has no `unreached`.
6. **Some links and addresses interrupt people,** though README.md says that they don't. `https://x.example/a,b/@bob` and `https://en.wikipedia.org/wiki/A_(b)/@bob` highlight Bob, as NOTES.md allows. So do `@bob.smith` and `npm i @bob/cli`. `*@ops.example` and the rare but valid address `"jo x"@ops.example` highlight the team `ops`.
7. **Any member can take a newcomer's name.** After `team create di`, a start with `di` in TOKENS exits with 2. The operator can't delete the team.
8. **A journal that's cut short after a crash opens as if it were whole.** With the killed server's `state.1` cut in half, it started with 91 of 200 confirmed messages, and logged only that it had removed 212 bytes. The store takes that for a torn write, so a half-copied data folder could go unnoticed. The same cut after a clean stop exits with 4.

### What else I tried, and found right
- About 85,000 random requests to the built server, against a separate model written from README.md, comparing every reply and live line. They had mutes, nested teams, edits, paging, kills and former members.
- Twelve writers at once, through eleven kills or shutdowns and restarts. No confirmed post was lost, out of tens of thousands. Also a second sign-in, a slow reader, and a request cut short.
- Odd text, numbers at their limits, CRLF, and lines that are too long.
- Data files that were cut, changed or removed, a folder that was replaced while in use or reached through a link, and two servers on one folder.
- 1,000 members, 1,000 teams and nearly 10,000 rooms. The slowest request was `mentions`, at 2.5 s, for someone removed from a room of 1,000 that had highlighted them 100,000 times.

`bye idle` counts its 30 s from the last byte, so a stranger who sent a byte every 20 s was still there after 80 s. That's the server library's way, so I don't count it.

## 2027-01-07, of 05cdbf7
This is a second look at the same code, where the review above didn't go. Its bug and its eight questions are still open.

### Bugs
**1. Writing `token:name` in TOKENS can hand the secret token to a stranger, and later to the log.** It takes that slip by the operator, and a token that starts with a letter. Three in eight do, of those from README.md's `openssl rand -hex 16`.
- **Input.** Start with `TOKENS=ann:c9f0f895fb98ab9159f51fd0297e236d,bob:…`. Ann sends `create hr private` and `post hr Salaries`. Restart with her pair the wrong way round, as `c9f0f895fb98ab9159f51fd0297e236d:ann`. A stranger sends `login ann`.
- **The right answer** is that the token is never shown or logged. The same slip with a token that starts with a digit exits with 2 and shows nothing. README.md says that the members are taken from TOKENS "without logging a token", and caf75a6 treated a logged token as a bug.
- **What it did.** It started, with only a warning in the log about a short token and the order of names and tokens. The stranger got `ok c9f0f895fb98ab9159f51fd0297e236d`, and Bob's `people` listed the token too. Once the operator had swapped the pair back, with `--returning ann`, that token signed in as Ann and read `hr`.
- **In the log.** The token stays in the data as a former member. Starting with the same slip again logged `TOKENS has the name of a former member: c9f0f895fb98ab9159f51fd0297e236d`.

**2. The emoji #️⃣ doesn't set a mention apart from a link.** This one is very small.
- **Input.** Ann sends `post lobby https://x.example/a#️⃣@bob`, with Bob in the room.
- **The right answer** is `highlight mention` for Bob, as with 👍, *️⃣ or 1️⃣ in that place. README.md says "An emoji sets it apart as a space does".
- **What it did.** Bob got `quiet room`, and Ann's reply had no `unreached`.

### For the owner to decide
I saw each of these.
1. **A name may be in TOKENS twice.** With a newcomer added as a second `ann:…`, the server started with no warning. The newcomer read Ann's private room, and Ann got `bye replaced`. That suits a change of token, but it also lets two people share a name by mistake.
2. **A missing comma in TOKENS drops a member without a word.** With `ann:TOKEN bob:TOKEN,cy:TOKEN`, the server starts with just Ann and Cy, and Ann's token doesn't work.
3. **Paging through all of `unread` is slow for a large backlog.** With 100,000 unread threads it took 66 s, where paging through the same threads with `threads` took 0.6 s.
4. **Too few files can stop everyone's writes,** though README.md names only `bye full`. With a limit of 100 files, every connection taken and about 750 MB of messages, the store's merges kept failing, and posts stalled and were refused as `try_later`. The log said to raise the limit.
5. **A sign-in can get `bye down` while the disk is failing,** though the server stays up. That was 484 of 6,618 sign-ins, with eight members writing.
6. **More text that interrupts a team:** `postgres://u:pa$$@ops:5432/db`, `ssh ${USER}@ops` and `<name>@ops.example` each highlight `ops`. This adds to 6 above.
7. **`invite` of a former member who is still in the room gets `no_such_person`.** NOTES.md says that it succeeds for someone who is already in the room.

### What else I tried, and found right
- **Real write failures,** from a limit on file size that came and went for 40 s under eight writers. The 18,495 confirmed posts reached four listeners once and in order, and survived a kill. None of the 15,759 refused ones was sent or saved.
- **Going back and forth between builds,** with the last ones before `unread` and before `mute`, after kills and clean stops. Nothing was lost. An older build refused just the data that it couldn't keep, and a refused start left the data open to it.
- **A full office.** When 1,000 members posted at once in one room, all 999,000 lines arrived, in 51 s. They also took 1,500 posts in a row with `STET_MEMORY=128M`. With 64M, the author's connection was reset once, after 1,031.
- **Large data.** 1,000 overlapping teams, 50 of them with every member, and 100 rooms of 1,000 among 9,990. With a million unread highlights, a kill during `seen all NUMBER` cleared all or nothing. Clearing them all at once needed 768M, and with 640M it met the first review's bug.
- **Connections.** Closing one side or both after a batch of requests, a line that's typed slowly between live messages, a reader who pauses for 45 s or for good, a shutdown or a second sign-in while a reader is stuck, and a server that's suspended for 40 s.
- **Starting.** Empty and malformed TOKENS, its JSON form, a data folder that has other files in it, and one inside another.
