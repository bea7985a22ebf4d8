// The log of every text message that has arrived.
import server/store

pub type Phone = Text where 1 <= it.size <= 64

pub data Message {
  via: Text,  // the name of the caller who posted it
  from: Phone,
  text: Text,  // exactly as it arrived
  received_at: Moment,
}

pub data MessageIndexes { from: store.Index<Text> }

pub MessageIndexes is store.Indexes<Int, Message> {
  fn add_keys(edit self, _number: Int, message: Message) { @from.add(message.from) }
}

// Messages are numbered from 1 as they arrive.
pub type Messages = store.Table<Int, Message, store.InMemory, MessageIndexes>
