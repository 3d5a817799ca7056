// How a message is written to a client.
import time
import ./messages { Message, MessageId }

// The words come last, since they may have spaces.
pub fn describe(id: MessageId, message: Message) -> Text {
  sent_at = time.format(Moment.from_seconds(message.sent_at.seconds()))
  "{message.room} {Int(message.thread)} {Int(id)} {sent_at} {message.author} {message.words}"
}
