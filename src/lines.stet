// How messages and replies are written to a client.
import time
import ./attention { Attention, Mention }
import ./inboxes { Notice }
import ./messages { Message, MessageId }
import ./protocol { Receipt }

pub fn describe_receipt(receipt: Receipt) -> Text {
  spec start = if receipt.id is some(id) { "ok {Int(id)}" } else { "ok" }

  claim if receipt.unreached.is_empty() { result == start }
  claim if not receipt.unreached.is_empty() {
    result == "{start} unreached {receipt.unreached.join(" ")}"
  }

  var line = "ok"
  if receipt.id is some(id) { line.add(" {Int(id)}") }
  if not receipt.unreached.is_empty() { line.add(" unreached {receipt.unreached.join(" ")}") }
  line
}

// The words come last, since they may have spaces.
pub fn describe(id: MessageId, message: Message) -> Text {
  sent_at = time.format(message.sent_at)
  "{message.room} {Int(message.thread)} {Int(id)} {sent_at} {message.author} {message.words}"
}

pub fn describe_notice(notice: Notice, message: Message) -> Text {
  kind = if notice.is_edit { "edit" } else { "new" }
  "{describe_attention(notice.attention)} {kind} {describe(notice.message, message)}"
}

pub fn describe_attention(attention: Attention) -> Text {
  match attention {
    :highlight(mention) => "highlight {describe_mention(mention)}"
    :quiet(:mentioned_again(mention)) => "quiet {describe_mention(mention)}"
    :quiet(:earlier) => "quiet earlier"
    :quiet(:following) => "quiet following"
    :quiet(:participant) => "quiet participant"
    :quiet(:room) => "quiet room"
  }
}

pub fn describe_mention(mention: Mention) -> Text {
  match mention {
    :personal => "mention"
    :team(team) => "team:{team}"
  }
}
