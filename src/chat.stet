// Talk on the bus, for friends who aren't in the same room.
import server/backend { Tx, User }
import ./access
import ./ride_rules
import ./state { Message, State }

pub type MessageText = state.MessageText

pub data ShownMessage { key number: Int, author: Text, text: Text, is_mine: Bool }

const kept_count = 200

export query messages(user: User, db: State, code: Text) -> List<ShownMessage> {
  claim succeeds == ride_rules.is_aboard(db.rides.row(code), user.id)

  access.messages(db, user, code).map(((key, message)) => ShownMessage {
    number: key.1,
    author: db.names.get(message.author_id) else panic("joining saves a name"),
    text: message.text,
    is_mine: message.author_id == user.id,
  })
}

export mutation say(user: User, edit db: State, edit tx: Tx, code: Text, text: MessageText) {
  number = (access.messages(db, user, code).last().map(((key, _)) => key.1) else 0) + 1
  access.check_may_speak(db, user, tx.now)
  db.messages.insert((code, number), Message { author_id: user.id, text, sent_at: tx.now })
  db.messages.remove((code, number - kept_count))
}
