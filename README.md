# Threaded team chat

This is a chat server for an office that wants to interrupt only the people concerned. Members connect over TCP, join rooms, start threads, and mention people or nested teams by name. For each person and message, the server works out whether to highlight it, deliver it quietly or leave it out, and says why.

## Try it
Build the server, and start it with two members:

    stet build
    TOKENS=ann:ann-0123456789abcdef,bob:bob-0123456789abcdef tmp/main --listen 127.0.0.1:9000 --data data

In a second terminal, connect with a line-based client, such as `nc 127.0.0.1 9000`, and sign in as Bob within 30 seconds. Type what follows each `>`:

    > login bob-0123456789abcdef
    ok bob

In a third terminal, connect as Ann:

    > login ann-0123456789abcdef
    ok ann
    > create lobby public
    ok
    > post lobby Who can review this?
    ok 1
    > edit 1 Can you review this, @bob?
    ok
    > reply 1 It's due today
    ok 2

Bob isn't in the room, so he gets nothing until the edit names him. That makes him follow the thread, so the reply reaches him quietly. Your times will differ:

    highlight mention edit lobby 1 1 2027-01-06T09:30:00.250Z ann Can you review this, @bob?
    quiet participant new lobby 1 2 2027-01-06T09:31:00.250Z ann It's due today

Both messages stay unread until he clears them, even if he signs out:

    > unread
    ok 1
    thread 2 2 1 lobby 1 1 2027-01-06T09:30:00.250Z ann Can you review this, @bob?
    > catchup 1
    ok 2
    unread 1 highlight mention lobby 1 1 2027-01-06T09:30:00.250Z ann Can you review this, @bob?
    unread 2 quiet participant lobby 1 2 2027-01-06T09:31:00.250Z ann It's due today
    > seen 1 2
    ok

## Who gets a message
A live message is one line, `LEVEL REASON new|edit MESSAGE`. Here and below, MESSAGE stands for `ROOM THREAD ID TIME AUTHOR TEXT`. The first row that applies decides.

| The person | Level | Reason |
|-|-|-|
| wrote it, or is outside its private room | left out | |
| is mentioned by name | `highlight` | `mention` |
| has left the thread | left out | |
| is in a mentioned team, at any depth | `highlight` | `team:NAME` |
| has muted the room, unless it's a new reply in a thread that they follow | left out | |
| chose to follow the thread | `quiet` | `following` |
| wrote in the thread, or was named in it | `quiet` | `participant` |
| was highlighted by an earlier version of it | `quiet` | `earlier` |
| is in the room, and it's a thread's first message | `quiet` | `room` |
| is anyone else | left out | |

### Mentions
A mention is `@name`, in either case, and an emoji sets it apart as a space does. In an edit, only the names that it adds count. If a message has already highlighted someone, another mention of them is `quiet`. Being named brings back someone who left the thread.

An `@name` inside a word, an e-mail address or a link isn't a mention, but some links and addresses do mention people. A link needs `://`, and ends at a comma, a bracket or a `$`, so `blog.example/@bob` and `https://x.example/A_(b)/@bob` highlight Bob. An address needs a word before its `@`, so `@bob.smith`, `<name>@ops.example` and `npm i @ops/cli` have mentions too.

If some of the names go nowhere, the message is still sent, and the reply lists them, as in `ok 7 unreached bob ops`, or for an edit `ok unreached bob`. Each is listed once, in lower case and in order. A name is unreached if it means no current member, or if it means any who is outside the message's private room, even through nested teams. Inviting that person afterwards doesn't highlight them.

### Catching up
Nothing is replayed when you sign in, so catch up with `unread`. A new message becomes unread for every current member whom the table gives a line, signed in or not. An edit does so only for those whom it mentions. Each time, the message takes your next NUMBER, which counts from 1, is never reused and is separate from those in `mentions`. It also takes that line's level and reason, unless it's still an unread highlight. It's never listed twice.

Only your own `seen` and `unfollow` clear anything, so a highlight stays one even if an edit takes its mention out. Give `seen` the last NUMBER that you saw, and whatever came after you looked stays unread. While you're outside a private room, your unread messages there aren't listed, counted or cleared, and they're back if you're invited again.

Clear a huge backlog in parts, as in `seen all 10000` and then `seen all 20000`. A `seen` or an `unfollow` that's too large for the server's memory changes nothing, and resets your connection without a reply, so clear a huge thread before you leave it.

### Muting
After `mute ROOM`, what the table leaves out sends you no line and doesn't become unread. You're still in the room, and what was unread stays so. Only your own `rooms` shows the mute.

It lasts until you send `unmute ROOM`, leave or are removed, and nothing is then replayed. So anyone can end your mute of a public room, by joining it, removing you and inviting you.

### Private rooms
A private room's words reach only the people who are in it now. When the last of them leaves, its history is lost for good.

Some things about it do show. `create` says that its name is taken, and it counts toward the limit on rooms. Gaps in the ids show how many private messages there are and roughly when they were written, and gaps in your NUMBERs show how much it sent you while you were in it. Nothing hides how long a reply takes, or that the disk has filled.

## Requests
A request is a line of UTF-8. The reply is `ok …`, or `error` and one of the [error words](#error-words). A listing is `ok N` and then N lines. Live messages can arrive before any reply, but never inside a listing.

| Request | What it does |
|-|-|
| `login TOKEN` | Signs you in, and ends your earlier connection. It has to come first. |
| `create ROOM public`, `create ROOM private` | Creates a room, with you in it. |
| `join ROOM`, `leave ROOM` | Anyone may read or join a public room. |
| `invite ROOM NAME`, `remove ROOM NAME` | Anyone in the room may send these. A newcomer can read its whole history. |
| `mute ROOM`, `unmute ROOM` | Mutes or unmutes a room that you're in. The reply is `ok` even if nothing changes. |
| `post ROOM TEXT` | Starts a thread in a room that you're in. The reply starts with `ok ID`. |
| `reply ID TEXT` | Replies in that message's thread, if you may read it. The reply starts with `ok ID`. |
| `edit ID TEXT` | Replaces the text of your own message. |
| `follow ID`, `unfollow ID` | Follows or leaves that message's thread. Replying doesn't change either choice. Leaving clears the thread's unread messages. |
| `team create TEAM`, `team delete TEAM` | A team can be changed by its creator and by anyone in it. It gives no access to rooms. |
| `team add TEAM NAME`, `team remove TEAM NAME` | NAME is a person or another team. |
| `people`, `who ROOM`, `teams`, `team show TEAM` | Lists `person NAME` and `team NAME`. |
| `rooms` | Lists `room NAME public\|private in\|muted\|out`. |
| `threads ROOM [BEFORE]` | Lists the threads' first messages, newest first, as `message\|edited MESSAGE`. |
| `read ID [AFTER]` | Lists a thread's messages in the same form, oldest first. |
| `mentions [BEFORE]` | Lists your highlights, newest first, as `past NUMBER REASON MESSAGE`. |
| `unread [BEFORE]` | Lists the threads where you have unread messages, highest NUMBER first, as `thread NUMBER COUNT HIGHLIGHTS MESSAGE`. That's their highest NUMBER, how many there are, how many are highlights, and the thread's first message. |
| `unread mentions [BEFORE]` | Lists only the rows whose HIGHLIGHTS isn't 0. |
| `catchup ID [AFTER]` | Lists your unread messages in that message's thread, lowest NUMBER first, as `unread NUMBER LEVEL REASON MESSAGE`. |
| `seen ID [NUMBER]`, `seen room ROOM [NUMBER]`, `seen all [NUMBER]` | Clears your unread messages in a thread, in a room or everywhere, or just those up to and including NUMBER. It never clears what arrives later. |

A request that takes BEFORE or AFTER lists 50 rows at a time. For the next page, pass the last ID, or for `mentions`, `unread` and `catchup` the last NUMBER.

A name has up to 32 of `a-z`, `0-9`, `-` and `_`, starts with a letter and ends with a letter or a digit. A text has up to 4,000 bytes, and no control characters, which include tabs and the marks that set the direction of text.

A client that falls over 1,000 messages behind is sent `missed N` in place of the oldest. One that reads nothing for 60 seconds while lines are waiting is cut off with no `bye`. Lines that were waiting when a connection ended are dropped, and aren't counted in `missed`.

## For the operator
There's no encryption, so beyond one machine, run the server over a VPN or a TLS tunnel. Members are trusted not to flood it, since nothing limits their pace, and messages are kept forever.

### Members
TOKENS lists up to 1,000 members, each with a secret token, such as one from `openssl rand -hex 32`. To change a member or a token, restart the server. Write `name:token` pairs with commas between them, or a JSON object that has the token first, as in `{"TOKEN":"ann"}`.

A token has to have more bytes than its name, and no colon, and a name may appear only once. These rules catch a swapped pair and a missing comma. A start that breaks one is refused, and the log gives the first such pair's place but neither of its halves.

**Never hand on a name,** because whoever has it gets its private rooms. A former member is a name that was in TOKENS at some successful start, but not at the latest one. If TOKENS has any, the start is refused, and the log names them. Confirm that they're the same people with `--returning NAME,NAME`, and they come back with everything. Other names in the option are ignored. Drop it afterwards, or it would confirm them again the next time. The server can't tell if a name passes to someone else with no start in between that leaves it out.

People and teams can't share a name. So a team can take a newcomer's name, which stops the start. Start without the newcomer until the team is deleted.

### Files, memory and data
Each connection takes a file, so for 1,000 members have `ulimit -Hn` at 2,200 or more. With too few files, the last to arrive are sent away, and everyone's writes can stall too.

There's no limit on unread messages, but a request's time grows with them. Clearing 100,000 takes about half a second, while other writes wait. With `STET_MEMORY=256M`, a backlog of 1,000,000 can be cleared in parts of 100,000. A part that's too large is logged as `task stopped: Memory`.

The chat is kept in the folder that `--data` names, which is `data` by default. After a crash, a journal that's cut short opens without its last messages, so a half-copied data folder can go unnoticed.

Data from older builds opens, with nothing unread or muted if they didn't have that. Keep a copy if you may go back, since a build from before `unread` refuses the data afterwards, and one from before `mute` refuses data that has a mute in it.

### Exit codes
| Code | Meaning |
|-|-|
| 0 | The server was asked to stop, and stopped cleanly. |
| 1 | It failed for a reason that isn't below, such as a port that's in use. |
| 2 | It refused an option or TOKENS. It didn't listen, and the members are as they were. |
| 3 | Another server is using the data folder. |
| 4 | The data is damaged. |

### Error words
A request that gets `error WORD` has changed nothing.

| Word | Meaning |
|-|-|
| `bad_request` | There's no such request, or it has the wrong arguments. |
| `bad_name`, `bad_number` | A name, an ID or a NUMBER isn't spelled as one. |
| `bad_text` | The text is blank, is too long or has a control character. |
| `no_such_person`, `no_such_team` | No current member, or no team, has that name. |
| `no_such_room`, `no_such_message` | It doesn't exist, or it's private and you're outside. |
| `not_in_room` | You, or the person to remove, aren't in the room. |
| `not_in_team` | The person or team to remove isn't directly in the team. |
| `not_yours` | You may not change that message or team. |
| `name_taken` | A room already has that name, or for a new team, a team or a person does. |
| `cycle` | The team would contain itself. |
| `too_many` | There can be only 1,000 teams (200 per creator) and 10,000 rooms (500 per creator). |
| `try_later` | The server can't save or read now, as when its disk is full. |

The server ends a connection with `bye WORD`. After `bye down`, or no reply at all, a write may or may not have been saved.

| Word | Meaning |
|-|-|
| `login_first`, `bad_token` | The first line wasn't `login TOKEN`, or the token is nobody's. |
| `try_later` | A public address has sent 30 wrong tokens. |
| `replaced` | You signed in on another connection. |
| `idle` | You went 30 seconds without signing in, or without finishing a line. |
| `too_long` | A line had over 4,096 bytes. |
| `full` | The server has no room for another connection. |
| `shutdown`, `down` | The server is stopping, or its storage has failed. |

## What is proved, and what is only tested
These are proved for any stored data and any request, assuming that the store's tables work as documented. The proofs start from the names that were found in a text, and end where a line is *queued* to be sent to someone who has signed in.

- Each person is queued one line if the table gives them one, with its level and reason, and otherwise nothing. No mute makes a difference to that but their own of that room.
- Nobody is highlighted twice for one message, and only a mention highlights anyone.
- Once you've left a thread, nothing from it is queued for you until you follow it or someone else names you.
- A private room's message changes nothing of an outsider's, and is never put in their listings or live lines. Adding up their unread messages leaves it out. Its words make no difference to the reply when they write, follow or clear something.
- The reply lists exactly the unreached names.
- Just the messages that Catching up names become unread, each with the next NUMBER. They stay so until you send `seen` or `unfollow`, which clear all that they ask to in the rooms that you may read, and nothing else.
- A well-formed write is accepted exactly when its sender may make it, apart from `too_many` and `try_later`. It changes messages, teams, rooms, follows and mutes only as the rules say.
- A connection acts as the member whose token it gave, and only their latest sign-in can read what's queued.
- The check for former members refuses a list exactly when it has one who isn't confirmed. The check of the pairs in TOKENS finds a slip exactly when one breaks a rule under Members.

Every change is also checked as it's saved, so that no highlight is forgotten, and no room changes between public and private.

Everything else is only tested:
- **Requests are parsed correctly,** and the right names are found in a text. That search is proved only to end without a panic.
- **Listings have the right rows and clear nothing,** and the first team that has you is given as the reason. Random requests are compared with a plain model of the rules.
- **Nothing else gives away a private room's words or a mute.** Random requests are played in two offices that differ only in a private room's words, or in one person's mute, and the others have to receive the same in both.
- **Each queued line is sent once and in order,** or else is counted in `missed`, unless the connection ends or its reader may no longer read it.
- **What's confirmed is kept, and what's refused isn't.** The tests simulate races, crashes, power failures and a full disk.
- **A start reads TOKENS correctly,** stops if a check refuses it, and never logs a token.
- **The limits hold.** The script test/office.py runs the built server with 1,000 members and on older data. The scripts in slow/, which are run by hand, clear huge backlogs.

No test reaches `bye try_later`.

## The code
- **talk** handles a connection, **protocol** parses its lines, and **commands** and **queries** carry them out on the **state**.
- **mentions** finds the names in a text, **reach** works out whom they mean, and **attention** decides what each person gets. **delivery** then fills their **inboxes** and **unreads**.
- **rooms** and **messages** decide who may read what.
- **promises**, **news** and **privacy** never run. They state what's proved, and src/promises.stet leads from each rule in NOTES.md to its claims.

To check a change, run `stet prove`, and then `stet test --scripts`.
