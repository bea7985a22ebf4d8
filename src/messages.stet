// The log of every text message that has arrived, and what came of it.
import server/store

pub type Phone = Text where 1 <= it.size <= 64

pub data Incoming {
  via: Text,  // the name of the caller who posted it
  from: Phone,
  text: Text,  // exactly as it arrived
}

pub type Outcome = saved | repeated | corrected | asked | refused

pub data Message {
  incoming: Incoming,
  received_at: Moment,
  outcome: Outcome,
  report: Int?,  // the number of the sender's report that it saved
  reply: Text,
}

pub data MessageIndexes { from: store.Index<Text> }

pub MessageIndexes is store.Indexes<Int, Message> {
  fn add_keys(edit self, _number: Int, message: Message) { @from.add(message.incoming.from) }
}

// Messages are numbered from 1 as they arrive.
pub type Messages = store.Table<Int, Message, store.InMemory, MessageIndexes>
