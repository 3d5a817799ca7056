// How a message is written to a client.
import time
import ./attention { Attention, Mention }
import ./inboxes { Notice }
import ./messages { Message, MessageId }

// The words come last, since they may have spaces.
pub fn describe(id: MessageId, message: Message) -> Text {
  sent_at = time.format(Moment.from_seconds(message.sent_at.seconds()))
  "{message.room} {Int(message.thread)} {Int(id)} {sent_at} {message.author} {message.words}"
}

pub fn describe_notice(notice: Notice, message: Message) -> Text {
  "{describe_attention(notice.attention)} new {describe(notice.message, message)}"
}

fn describe_attention(attention: Attention) -> Text {
  match attention {
    :highlight(mention) => "highlight {describe_mention(mention)}"
    :quiet(reason) => "quiet {reason.name}"
  }
}

pub fn describe_mention(mention: Mention) -> Text {
  match mention {
    :personal => "mention"
    :team(team) => "team:{team}"
  }
}
