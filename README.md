# Threaded team chat

A chat server that interrupts only the people concerned. For each person and message, it works out whether to highlight it, deliver it quietly or leave it out, and says why.

## Running it
Build it with `stet build`. TOKENS lists the members, each with a secret token, which should be random, as from `openssl rand -hex 32`. That's long enough for any name. To change the members, restart the server. Each connection takes a file, so for 1,000 members have `ulimit -Hn` at 2,200 or more, or the last to arrive get `bye full`.

    TOKENS=ann:ann-0123456789abcdef,bob:bob-0123456789abcdef tmp/main --listen 127.0.0.1:9000 --data data

Connect with any line-based client, such as `nc 127.0.0.1 9000`. Here Bob has signed in too, and `>` marks what Ann types:

    > login ann-0123456789abcdef
    ok ann
    > create lobby public
    ok
    > post lobby Who can review this?
    ok 1
    > edit 1 Can you review this, @bob?
    ok

Bob isn't in the room, so he gets nothing until the edit names him:

    highlight mention edit lobby 1 1 2027-01-06T09:30:00.250Z ann Can you review this, @bob?

**TOKENS** is `name:token` pairs with commas between them, or a JSON object that has the token first, as in `{"TOKEN":"ann"}`. In either form:
- A token has more bytes than its name, so no pair is good both ways round.
- A name appears only once, so each member has one token. To replace it, restart with the new one in its place.
- A token has no colon in it, so a missing comma can't drop a member.

A start that breaks one of these rules exits with code 2 before it listens, and nothing changes, even with `--returning`. It says what's wrong with the first such pair, and gives its place, counting from 1. For a repeated name, that's the later pair. It shows neither half, since either may be a secret.

**Never hand on a name.** Whoever has it gets its private rooms, with their history. A former member is a name that was in TOKENS at some successful start, but not at the latest one. If TOKENS has any, the server names them and exits with code 2 before it listens, and nothing changes. Choose another name for a newcomer, or confirm that it's the same person with `--returning NAME`, or `--returning NAME,NAME` for several, and they come back with everything. Any other name in the option is ignored, so the same command still works after a crash. Drop the option once it has served, or it would confirm that name again after they next leave.

That check has a limit. A new token for a current member needs no option, so the server can't tell if a name passes to someone else with no start in between that leaves it out.

There's no encryption, so beyond one machine, run it over a VPN or a TLS tunnel. Members are trusted not to flood it: nothing limits their pace, and messages are kept forever.

Data from before there was `unread` opens with nothing unread. The older build refuses it after that, so keep a copy if you may go back. Data from before `mute` opens with nothing muted, and a build without `mute` refuses data that has a mute in it.

## Who gets a message
A live message is one line, `LEVEL REASON new|edit ROOM THREAD ID TIME AUTHOR TEXT`. The first row that applies decides.

| The person | Level | Reason |
|-|-|-|
| wrote it, or is outside its private room | left out | |
| is mentioned by name | `highlight` | `mention` |
| has left the thread | left out | |
| is in a mentioned team, at any depth | `highlight` | `team:NAME` |
| has muted the room, unless it's a new reply in a thread that they follow | left out | |
| chose to follow the thread | `quiet` | `following` |
| wrote in the thread, or was named in it | `quiet` | `participant` |
| was highlighted by an earlier version of it | `quiet` | `earlier` |
| is in the room, and it's a thread's first message | `quiet` | `room` |
| is anyone else | left out | |

A mention is `@name`, in either case, and not inside a word, an e-mail address or a link that has `://`. An emoji sets it apart as a space does. In an edit, only the names that it adds count. If a message has already highlighted someone, another mention of them is `quiet`. Being named brings back someone who left the thread.

The reply to `post`, `reply` or `edit` ends with ` unreached` and the names that went nowhere, if there are any, as in `ok 7 unreached bob ops`, or for an edit `ok unreached bob`. Only the names that the text adds count, and each is listed once, in lower case, in the order of first appearance. A name is unreached if it's:
- neither a current member nor a team;
- a member outside the message's private room;
- a team that has no current member at any depth, or has one at any depth who is outside the message's private room.

Being signed out, having left the thread or having been highlighted already doesn't make a name unreached. The message is still saved, and delivered as in the table. Inviting someone afterwards doesn't highlight them, and it takes a new mention.

Nothing is replayed when you sign in, so catch up with `unread`, as below. A client that falls over 1,000 messages behind is sent `missed N` in place of the oldest. One that reads nothing for 60 s while lines are waiting is cut off with no `bye`. Lines that were waiting when a connection ended or was replaced are dropped, and aren't counted in `missed`.

## Catching up
Bob asked a question and went away. Now he's back, and `>` marks what he types:

    > unread
    ok 2
    thread 3 1 1 lobby 4 4 2027-01-06T11:00:00.250Z ann Review this, @bob
    thread 2 2 0 lobby 1 1 2027-01-04T09:30:00.250Z bob Where's the build log?
    > catchup 1
    ok 2
    unread 1 quiet participant lobby 1 2 2027-01-05T10:00:00.250Z ann On the wiki
    unread 2 quiet participant lobby 1 3 2027-01-05T10:05:00.250Z cy Under Releases
    > seen 1 2
    ok

`seen 1 2` clears thread 1 up to NUMBER 2, so a reply that came after he looked stays unread. So does Ann's mention, in the other thread.

A new message becomes unread for every current member whom the table above gives a line, signed in or not. An edit does so only where the reason is `mention` or `team:NAME`. Each time, the message takes your next NUMBER, which counts from 1, is never reused and is separate from those in `mentions`. It also takes that line's level and reason, except that a highlight that's still unread keeps its own. It's never listed or counted twice.

Only your own `seen` and `unfollow` clear anything. Live lines, listings, replying, and muting or leaving a room don't. While you're outside a private room, your unread messages there aren't listed, counted or cleared, and they're back if you're invited again.

There's no limit on unread messages, but a request's time grows with them. With 100,000, a listing took under 0.1 s, and clearing took 0.4 to 0.7 s and about 50 MB. Other people's writes wait while it clears.

**Clear a huge backlog in parts,** by NUMBER, as in `seen all 10000`, `seen all 20000` and so on. The memory that `seen` needs depends on how many messages it clears, however many stay. With 1,000,000 unread and `STET_MEMORY=256M`, a part of 10,000 took about 0.5 s. Parts of 100,000 fitted too, but 200,000 often didn't.

A `seen` or an `unfollow` that's too large for the memory changes nothing. Your connection is reset, with no reply and no `bye`, and the server logs `task stopped: Memory`. Sign in again, and use smaller parts. To leave a huge thread, first clear it with `seen ID NUMBER`.

## Muting a room
After `mute ROOM`, that room's traffic passes you by. A new message or an edit there sends you no line, doesn't become unread and takes none of your NUMBERs.

**Two things still get through,** live and as unread, just as if you hadn't muted it:
- a mention of you or of one of your teams, even if an edit adds it;
- a new reply in a thread that you follow, which includes one that you wrote in or were named in. `unfollow` stops those.

You're still in the room, and may do all that you could before. Only your own `rooms` shows the mute, and nobody else's lines, replies or listings change. What was unread stays unread, until you clear it, as with `seen room ROOM`.

`unmute ROOM` applies to what's written from then on, and nothing is replayed. Leaving the room or being removed ends the mute too, so you come back unmuted. Nothing else ends it: not writing there, a `join` or an `invite` while you're in it, a restart, or a time as a former member.

## Requests
A request is a line of UTF-8. The reply is `ok …` or `error WORD`, and src/refusal.stet explains each word. A listing is `ok N` and then N lines. Live messages can arrive before any reply, but never inside a listing.

| Request | What it does |
|-|-|
| `login TOKEN` | Has to come first. It ends the member's earlier connection. |
| `create ROOM public`, `create ROOM private` | Creates a room, with you in it. |
| `join ROOM`, `leave ROOM` | Anyone may read or join a public room. |
| `invite ROOM NAME`, `remove ROOM NAME` | Anyone in the room may. A newcomer can read its whole history. |
| `mute ROOM`, `unmute ROOM` | Mutes or unmutes a room that you're in, for you alone. The reply is `ok` even if nothing changes. |
| `post ROOM TEXT` | Starts a thread in a room that you're in. The reply starts with `ok ID`. |
| `reply ID TEXT` | Replies in that message's thread, if you may read it. The reply starts with `ok ID`. |
| `edit ID TEXT` | Replaces the text of your own message. |
| `follow ID`, `unfollow ID` | Follows or leaves that message's thread. Replying doesn't change either choice. Leaving clears the thread's unread messages. |
| `team create TEAM`, `team delete TEAM` | A team can be changed by its creator and by anyone in it. It gives no access to rooms. |
| `team add TEAM NAME`, `team remove TEAM NAME` | NAME is a person or another team. A team can't contain itself. |
| `people`, `who ROOM`, `teams`, `team show TEAM` | Lists `person NAME` and `team NAME`. |
| `rooms` | Lists `room NAME public\|private in\|muted\|out`. |
| `threads ROOM [BEFORE]` | Lists the threads' first messages, newest first. |
| `read ID [AFTER]` | Lists a thread's messages, oldest first. |
| `mentions [BEFORE]` | Lists your highlights, newest first, as `past NUMBER REASON ROOM THREAD ID TIME AUTHOR TEXT`. |
| `unread [BEFORE]` | Lists the threads where you have unread messages, highest NUMBER first, as `thread NUMBER COUNT HIGHLIGHTS ROOM THREAD ID TIME AUTHOR TEXT`. That's their highest NUMBER, how many there are, how many are highlights, and the thread's first message. |
| `unread mentions [BEFORE]` | Lists only the rows whose HIGHLIGHTS isn't 0. |
| `catchup ID [AFTER]` | Lists your unread messages in that message's thread, lowest NUMBER first, as `unread NUMBER LEVEL REASON ROOM THREAD ID TIME AUTHOR TEXT`. |
| `seen ID [NUMBER]`, `seen room ROOM [NUMBER]`, `seen all [NUMBER]` | Clears your unread messages in that message's thread, in that room or everywhere, or just those up to and including NUMBER. It never clears what arrives later. |

`threads` and `read` list `message|edited ROOM THREAD ID TIME AUTHOR TEXT`. A request that takes BEFORE or AFTER lists 50 rows at a time. For the next page, pass the last ID, or for `mentions`, `unread` and `catchup` the last NUMBER.

The server ends a connection with `bye WORD`: `login_first`, `bad_token`, `try_later`, `replaced`, `idle` (30 s without signing in or finishing a line), `too_long` (a line of over 4,096 bytes), `full`, `shutdown` or `down`. After `down` or no reply, a write may or may not have been saved.

A name has up to 32 of `a-z`, `0-9`, `-` and `_`, starts with a letter and ends with a letter or a digit. People and teams can't share one. A text has up to 4,000 bytes, and no control characters, which include tabs and the marks that set the direction of text. There can be 1,000 members, 1,000 teams (200 per creator) and 10,000 rooms (500 per creator).

## What a private room doesn't hide
Its words stay inside, but some things about it show:
- **How busy it is.** Messages are numbered across all rooms, so anyone can count the private ones by the gaps in the ids, and tell roughly when they were written. The gaps don't say in which room, or by whom.
- **Its name,** since `create` says that it's taken. Private rooms also count toward the limit of 10,000.
- **How much it sent you while you were in it,** by the gaps in the numbers that `mentions`, `unread` and `catchup` list.
- **The load on the server.** Nothing hides how long a reply takes, or that the disk has filled.

## How we know that it works
**Proved of every request that writes,** from any stored data, assuming that the store's tables work as documented. src/promises.stet states these, and src/news.stet states the table in Who gets a message. A message *names* Bob if it has `@bob`, and an edit does only if it adds that. A line is *queued* when it's put in your inbox to be sent, which only happens if you've signed in since the server started. Finding the names in a text, and sending what's queued, are only tested.
- A message in a private room queues nothing for an outsider, and changes none of their highlights, follows, unread messages or NUMBERs.
- No message queues you two highlights. The first goes on your record of highlights, and stays there.
- Once you've left a thread, you stay out and nothing from it is queued for you, until you ask to follow it or someone else names you in it.
- If you may read someone else's message and it names you, it's queued for you and is on your record of highlights, even in a room that you've muted. The same goes if it names a team that has you at any depth, unless you've left the thread. Nothing else highlights you.
- The reply lists exactly the unreached names that the message adds. So if the message names a current member who can't read it, or a team that has one at any depth, the reply has that name.
- Writing in a thread follows it unless you've left it, and `follow` and `unfollow` always take effect. A follower is queued each new reply by someone else that they may read, even in a room that they've muted.
- Each person is queued one line or none, with the level and the reason that the table gives. A team that's given as the reason was named and has them. That it's the first such team is only tested.
- A new message becomes unread for just those whom the table gives a line, and an edit only if that line is for a mention. It takes your next NUMBER, and nothing else uses one up. It has the line's level and reason, unless it's already an unread highlight.
- It stays unread until you send `seen` or `unfollow`. Those clear all that they ask to in the rooms that are open to you, and nothing else.
- Once you've cleared a highlight, that message never becomes an unread highlight for you again.
- Only your own `mute` mutes a room for you. It stays muted until you send `unmute` or go out of the room, and either of those ends it.
- A message in a room that you've muted queues you nothing, doesn't become unread and takes none of your NUMBERs, unless it names you or a team that has you, or is new in a thread that you follow.
- Whether a message is queued for you or becomes unread, and at what level, depends on no mute but your own of its room (src/privacy.stet). That a mute changes nobody else's listings is only tested.
- Of the messages, the teams and everyone's places in rooms, a request changes just what it asks to. A deleted team is also taken out of the others, and a reply or an edit stays in its room and thread. Nobody outside a room can change who is in it, except by joining a public one. A room stays as public or private as it was created.
- A request is accepted exactly when its sender may make it, so only its author edits a message. The exceptions are that creating a room or a team may be refused as `too_many`, and that the store may refuse any write as `try_later`. A private room and its messages are refused to an outsider as if they didn't exist, except by `create`.

**Proved of what's read and sent:**
- Looking up a message for someone succeeds exactly when its room is public or they're in it. Listings and live lines only describe a message that their own reader may read at that moment.
- A private room's words make no difference to what an outsider's lookup finds, or to the reply or refusal that they get from `post`, `reply`, `edit`, `follow`, `unfollow` or `seen` (src/privacy.stet).
- Adding up someone's unread messages leaves out the private rooms that they're outside. That `unread` shows you those sums, and for your own messages, is only tested.
- A connection writes, lists and listens as the member whose token it gave. The compiler checks that it adds, changes or removes single rows of the data only by signing in or by one of the requests above. That check misses some ways to edit, such as removing a range of rows, so it's only tested that signing in and listing clear nothing.
- Only your latest sign-in can read your inbox, and only onward from the place that it has reached. That a connection keeps its place, and so repeats no line, is only tested.
- Finding the names in a text never panics, and always ends.

**Proved of saving a list of members** (src/members.stet), again assuming that the store's tables work: it's refused exactly when it has a former member who isn't confirmed, and then nothing changes. Otherwise the members become just those listed. A former member stays one until they're confirmed, and no request changes the members.

**Proved of the pairs in TOKENS** (src/pairs.stet): a slip is found exactly when a pair breaks one of the three rules, and the place that's given is such a pair's. So no pair passes both ways round. Splitting TOKENS into pairs, and that a slip stops the start, are only tested.

**Checked on every change,** which isn't saved if it fails: a highlight is never recorded twice or forgotten, and a room never changes between public and private.

**Only tested:** everything else. These are the places where the proofs stop:
- **Reading a line.** Parsing a request, and finding the names in a text, in order and once each, which is compared with a plain search on all the short texts of a small alphabet, and tried beside every emoji and in many links and addresses.
- **The rest of privacy.** That all that an outsider receives (replies, refusals, listings and live lines) is the same whatever a private room's words are. Random requests are played in two offices that differ only in those words, and in what the outsider left unread there. They're also played in two that differ only in one person's mute, where everyone else has to receive the same.
- **Listings.** Which rows they have, in what order, which rooms show as `muted`, the reason and the number of a past highlight, and the numbers, counts, levels and reasons that `unread` and `catchup` show. Random requests are compared with a plain model of the rules.
- **Sending.** That later requests leave a queued line alone, and that it's sent once, in order and worded as above, or else counted in `missed`. It's dropped if the connection ends first, or if its reader may no longer read the room.
- **Saving.** That a refused request saves nothing, and that a confirmed one survives. Races, crashes, power failures and a full disk are simulated.
- **Limits and starting up.** The quotas, and taking the members from TOKENS without logging a token, which is tried with random swaps, repeated names and missing commas. That a start saves the list from TOKENS and `--returning`, only once its port is open and before anyone is served, and that a refusal exits with 2 and gives the names. Random runs of starts are compared with their history. test/office.py runs the built server with 1,000 members and 1,000 teams, with nearly all of them muting a room, with too few files for them all, with 1,000 former members, and on data from before `unread` and from before `mute`.
- **Large backlogs.** That clearing needs no memory for the messages that stay, and that a request that's too large clears nothing. Two scripts are run by hand: slow/backlog.py times the built server with 100,000 unread messages, and slow/million.py clears 1,000,000 in parts, in 256 MB.

No test reaches `bye try_later`, which only a public address gets, after 30 wrong tokens.

## The code
- **attention** decides what one person gets, from **mentions**, **teams**, **follows** and **highlights**. **delivery** applies that to everyone, and fills their **inboxes** and their **unreads**.
- **rooms** and **messages** decide who may read what, and **rooms** keeps the mutes.
- **pairs** finds the slips in TOKENS, before **main** starts the server.
- **talk** handles a connection, **protocol** parses its lines, and **commands** and **queries** carry them out on the **state**.
- **promises**, **news** and **privacy** never run. They state what's proved, and a new request has to keep it.
