// What reaches a connection, and in what order, when members race or read slowly.
import tasks
import server/scenarios
import ../main {
  meet_in_lobby, numbers_after, pairs_for, receive, restart_with, send, send_all, sign_in, token_of,
  with_server,
}

with scenarios

// Bob stops reading, so the server's sends to him wait, and most of these lines stay in his inbox.
fn stall_bob_with_long_replies(count: Int) {
  line = "reply 1 {"x".repeat(4_000)}"
  send_all("ann", List.filled(count, line[..]))
}

test "the example in README.md runs as shown" {
  with_server(() => {
    sign_in(["bob", "ann"])
    expect send("ann", "create lobby public") == "ok"
    expect send("ann", "post lobby Who can review this?") == "ok 1"
    expect send("ann", "edit 1 Can you review this, @bob?") == "ok"
    expect send("ann", "reply 1 It's due today") == "ok 2"

    question = "lobby 1 1 ann Can you review this, @bob?"
    reminder = "lobby 1 2 ann It's due today"
    expect receive("bob") == "highlight mention edit {question}\nquiet participant new {reminder}"
    expect send("bob", "unread") == "ok 1\nthread 2 2 1 {question}"
    expect send("bob", "catchup 1")
      == "ok 2\nunread 1 highlight mention {question}\nunread 2 quiet participant {reminder}"
    expect send("bob", "seen 1 2") == "ok"
  })
}

test "a member's new connection takes over from their old one" {
  with_server(() => {
    meet_in_lobby(["ann", "bob"])
    expect send("ann", "post lobby one") == "ok 1"
    expect receive("bob") == "quiet room new lobby 1 1 ann one"
    expect send("laptop", "login {token_of("bob")}") == "ok bob"
    expect send("ann", "post lobby two") == "ok 2"
    expect receive("bob") == "bye replaced"
    expect receive("laptop") == "quiet room new lobby 2 2 ann two"
  })
}

test "members who post at once get each other's messages once, and in order" {
  with_server(() => {
    members: List<Str> = ["ann", "bob", "cy"]
    meet_in_lobby(members)
    heard = simulate(only: [], () => tasks.map(members, member => {
      "{send(member, "post lobby hi")}\n{receive(member)}"
    }))

    for text in heard {
      own = numbers_after("ok ", text)
      expect own.size == 1
      expect numbers_after("quiet room new lobby ", text) == [1, 2, 3].filter(id => id != own[0])
    }
  })
}

test "edits that race with a second sign-in don't highlight a member twice" {
  with_server(() => {
    meet_in_lobby(["ann", "bob"])
    expect send("ann", "post lobby hi") == "ok 1"
    (_, on_laptop) = simulate(
      only: [],
      () => tasks.all(
        () => send("ann", "edit 1 @bob\nedit 1 hi\nedit 1 @bob"),
        () => send("laptop", "login {token_of("bob")}"),
      ),
    )
    heard = [receive("bob"), on_laptop, receive("laptop")].join("\n")
    expect heard.lines().count(line => line.starts_with("highlight")) <= 1
    expect send("laptop", "mentions") == "ok 1\npast 1 mention lobby 1 1 ann @bob"
  })
}

test "the reply tells of a former member's name, and not of someone who is signed out" {
  with_server(() => {
    restart_with(pairs_for(["ann", "bob"]))
    sign_in(["ann"])
    expect send("ann", "create lobby public") == "ok"
    expect send("ann", "post lobby @bob @cy") == "ok 1 unreached cy"
  })
}

test "a keycap sets a mention apart from a link, and a plain # doesn't" {
  keycap = "#\u{fe0f}\u{20e3}"
  with_server(() => {
    sign_in(["ann", "bob"])
    send_all("ann", ["create lobby public", "invite lobby bob"])
    for (ending, reply, heading) in [
      ("{keycap}@bob", "ok 1", "highlight mention new lobby 1 1"),
      ("#@bob", "ok 2", "quiet room new lobby 2 2"),
      ("{keycap}@nobody", "ok 3 unreached nobody", "quiet room new lobby 3 3"),
    ] {
      expect send("ann", "post lobby https://x.example/a{ending}") == reply
      expect receive("bob") == "{heading} ann https://x.example/a{ending}"
    }
  })
}

// README.md owns up to these.
test "some links and addresses do mention people, and a name that touches a letter doesn't" {
  with_server(() => {
    sign_in(["ann", "bob", "cy"])
    send_all("ann", ["create lobby public", "team create ops", "team add ops cy"])
    for index, (words, reader, reason, bystander) in [
      ("https://x.example/A_(b)/@bob", "bob", "mention", "cy"),
      ("blog.example/@bob", "bob", "mention", "cy"),
      ("@bob.smith", "bob", "mention", "cy"),
      ("<name>@ops.example", "cy", "team:ops", "bob"),
      ("npm i @ops/cli", "cy", "team:ops", "bob"),
    ] {
      id = index + 1
      expect send("ann", "post lobby {words}") == "ok {id}"
      expect receive(reader) == "highlight {reason} new lobby {id} {id} ann {words}"
      expect receive(bystander) == ""
    }

    expect send("ann", "post lobby 请@bob看") == "ok 6"
    expect receive("bob") == "" and receive("cy") == ""
  })
}

test "nothing from a thread arrives after the reply to leaving it" {
  with_server(() => {
    meet_in_lobby(["ann", "bob"])
    expect send("bob", "post lobby hi") == "ok 1"
    (_, heard) = simulate(
      only: [],
      () => tasks.all(
        () => send("ann", "reply 1 one\nreply 1 two"),
        () => send("bob", "unfollow 1"),
      ),
    )
    expect heard.lines().last() == "ok"
    expect receive("bob") == ""
  })
}

test "a slow reader gets all that was due, in order, before the reply to leaving" {
  with_server(() => {
    meet_in_lobby(["ann", "bob"])
    expect send("bob", "post lobby hi") == "ok 1"
    expect receive("ann") == "quiet room new lobby 1 1 bob hi"
    stall_bob_with_long_replies(60)
    heard = send("bob", "unfollow 1")
    expect numbers_after("quiet participant new lobby 1 ", heard) == List.filled_by(60, i => i + 2)
    expect heard.lines().size == 61 and heard.lines().last() == "ok"
  })
}

test "a slow reader who is removed from a private room doesn't see a later edit of a waiting line" {
  with_server(() => {
    sign_in(["ann", "bob"])
    send_all("ann", ["create hr private", "invite hr bob", "post hr @bob"])

    stall_bob_with_long_replies(60)
    expect send("ann", "remove hr bob") == "ok"
    expect send("ann", "edit 61 @bob secret") == "ok unreached bob"
    heard = send("bob", "mentions")
    expect not heard.contains("secret") and not heard.contains("hr 1 61 ")
    expect heard.lines().last() == "ok 0"
  })
}

test "words that are written after a removal never reach the person, whatever they do meanwhile" {
  with_server(() => {
    sign_in(["ann", "bob", "cy"])
    send_all("ann", ["create hr private", "invite hr bob", "invite hr cy", "post hr hello"])

    (_, _, heard) = simulate(
      only: [],
      () => tasks.all(
        () => send("ann", "remove hr bob\nedit 1 @bob secret\nreply 1 @bob secret"),
        () => send("cy", "reply 1 @bob"),
        () => send("bob", "follow 1\nread 1\njoin hr\ninvite hr bob\nmentions"),
      ),
    )
    expect not "{heard}{receive("bob")}".contains("secret")
    expect send("bob", "read 1") == "error no_such_message"
    expect send("cy", "read 1").count("secret") >= 2
  })
}

// privacy.tests tries many more requests, but without the connection.
test "an outsider's connection gets the same lines whatever a private room's words are" {
  secret = each("hello", "@cy", "@all and {"x".repeat(3_900)}")
  with_server(() => {
    meet_in_lobby(["ann", "cy"])
    send_all("ann", [
      "create hr private",
      "team create all",
      "team add all cy",
      "post hr {secret}",
      "reply 1 {secret}",
      "edit 2 @bob {secret}",
      "post lobby @cy",
    ])

    expect send("cy", "read 1\nreply 2 hi\nedit 2 hi\nfollow 1\nthreads hr\nrooms\nmentions")
        .lines()
      == [
        "highlight mention new lobby 3 3 ann @cy",
        "error no_such_message",
        "error no_such_message",
        "error no_such_message",
        "error no_such_message",
        "error no_such_room",
        "ok 1",
        "room lobby public in",
        "ok 1",
        "past 1 mention lobby 3 3 ann @cy",
      ]
  })
}
