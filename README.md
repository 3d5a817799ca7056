# Threaded team chat

A chat server that interrupts only the people concerned. For each person and message, it works out whether to highlight it, deliver it quietly or leave it out, and says why.

## Running it
Build it with `stet build`. TOKENS lists the members, each with a secret token, which should be random, as from `openssl rand -hex 16`. To change the members, restart the server.

    TOKENS=ann:ann-0123456789abcdef,bob:bob-0123456789abcdef tmp/main --listen 127.0.0.1:9000 --data data

Connect with any line-based client, such as `nc 127.0.0.1 9000`. Here Bob has signed in too, and `>` marks what Ann types:

    > login ann-0123456789abcdef
    ok ann
    > create lobby public
    ok
    > post lobby Who can review this?
    ok 1
    > edit 1 Can you review this, @bob?
    ok

Bob isn't in the room, so he gets nothing until the edit names him:

    highlight mention edit lobby 1 1 2027-01-06T09:30:00.250Z ann Can you review this, @bob?

There's no encryption, so beyond one machine, run it over a VPN or a TLS tunnel. Members are trusted not to flood it: nothing limits their pace, and messages are kept forever.

## Who gets a message
A live message is one line, `LEVEL REASON new|edit ROOM THREAD ID TIME AUTHOR TEXT`. The first row that applies decides.

| The person | Level | Reason |
|-|-|-|
| wrote it, or is outside its private room | left out | |
| is mentioned by name | `highlight` | `mention` |
| has left the thread | left out | |
| is in a mentioned team, at any depth | `highlight` | `team:NAME` |
| chose to follow the thread | `quiet` | `following` |
| wrote in the thread, or was named in it | `quiet` | `participant` |
| was highlighted by an earlier version of it | `quiet` | `earlier` |
| is in the room, and it's a thread's first message | `quiet` | `room` |
| is anyone else | left out | |

A mention is `@name`, in either case, and not inside a word such as an e-mail address. In an edit, only the names that it adds count. If a message has already highlighted someone, another mention of them is `quiet`. Being named brings back someone who left the thread.

Nothing is replayed when you sign in, so catch up with `mentions`, `threads` and `read`. A client that falls over 1,000 messages behind is sent `missed N` in place of the oldest.

## Requests
A request is a line of UTF-8. The reply is `ok …` or `error WORD`, and src/refusal.stet explains each word. A listing is `ok N` and then N lines. Live messages can arrive before any reply, but never inside a listing.

| Request | What it does |
|-|-|
| `login TOKEN` | Has to come first. It ends the member's earlier connection. |
| `create ROOM public`, `create ROOM private` | Creates a room, with you in it. |
| `join ROOM`, `leave ROOM` | Anyone may read or join a public room. |
| `invite ROOM NAME`, `remove ROOM NAME` | Anyone in the room may. A newcomer can read its whole history. |
| `post ROOM TEXT` | Starts a thread in a room that you're in. The reply is `ok ID`. |
| `reply ID TEXT` | Replies in that message's thread, if you may read it. The reply is `ok ID`. |
| `edit ID TEXT` | Replaces the text of your own message. |
| `follow ID`, `unfollow ID` | Follows or leaves that message's thread. Replying doesn't change either choice. |
| `team create TEAM`, `team delete TEAM` | A team can be changed by its creator and by anyone in it. It gives no access to rooms. |
| `team add TEAM NAME`, `team remove TEAM NAME` | NAME is a person or another team. A team can't contain itself. |
| `people`, `who ROOM`, `teams`, `team show TEAM` | Lists `person NAME` and `team NAME`. |
| `rooms` | Lists `room NAME public\|private in\|out`. |
| `threads ROOM [BEFORE]` | Lists the threads' first messages, newest first. |
| `read ID [AFTER]` | Lists a thread's messages, oldest first. |
| `mentions [BEFORE]` | Lists your highlights, newest first, as `past NUMBER REASON ROOM THREAD ID TIME AUTHOR TEXT`. |

`threads` and `read` list `message|edited ROOM THREAD ID TIME AUTHOR TEXT`. The last three requests list 50 at a time. For the next page, pass the last ID, or for `mentions` the last NUMBER.

The server ends a connection with `bye WORD`: `login_first`, `bad_token`, `try_later`, `replaced`, `idle` (30 s without signing in or finishing a line), `too_long` (a line of over 4,096 bytes), `full`, `shutdown` or `down`. After `down` or no reply, a write may or may not have been saved.

A name has up to 32 of `a-z`, `0-9`, `-` and `_`, starts with a letter and ends with a letter or a digit. People and teams can't share one. A text has up to 4,000 bytes, and no control characters. There can be 1,000 members, 1,000 teams (200 per creator) and 10,000 rooms (500 per creator).

## How we know that it works
**Proved,** assuming that the store's tables work as documented:
- Looking up a message for someone succeeds exactly when its room is public or they're in it. That's the only way in which listings and live lines can get a message. Nobody can join a private room by themselves, or create it again.
- A message is never queued for someone outside its private room, and never as a highlight for someone who is on record as highlighted for it. It's only queued for someone who left the thread if the reason is `mention`.
- Given who is mentioned, who follows and who was highlighted, each person gets the level in the table above. Their reason is only tested.
- Recording a choice to follow or leave always takes effect. Recording that someone wrote follows the thread only if they've made no choice, and recording that they were named brings them in.
- The search for nested teams misses none. Gathering their people is only tested.
- Only a message's author can edit it, and a reply or an edit stays in the same room.

**Checked on every change,** which isn't saved if it fails: a highlight is never recorded twice or forgotten, and a room never changes between public and private.

**Only tested:** everything else. That includes finding the mentions in a text, that each request acts as the member who signed in and records the right events and highlights, and that a queued message is sent once and in order. Random requests are compared with a plain model of the rules. Races, crashes, power failures and a full disk are simulated, and test/office.py runs the built server with 1,000 members.

## The code
- **attention** decides what one person gets, from **mentions**, **teams**, **follows** and **highlights**. **delivery** applies that to everyone, and fills their **inboxes**.
- **rooms** and **messages** decide who may read what.
- **talk** handles a connection, **protocol** parses its lines, and **commands** and **queries** carry them out on the **state**.
