// The log of every text message that has arrived, and what came of it.
import server/store

pub type Phone = Text where 1 <= it.size <= 64
pub type GatewayId = Text where 1 <= it.size <= 200

// The fields of a post that can be wrong without its text being lost.
pub type BadField = id | sent_at

pub data Incoming {
  via: Text,  // the name of the caller who posted it
  from: Phone,
  text: Text,  // exactly as it arrived
  id: GatewayId? = none,
  sent_at: Moment? = none,      // by the gateway's word
  bad_field: BadField? = none,  // It's part of the post, so that a mended one is no retry of it.
}

pub type Outcome = saved | repeated | corrected | asked | refused

pub data Message {
  incoming: Incoming,
  received_at: Moment,
  outcome: Outcome,
  report: Int?,  // the number of the sender's report that it saved
  reply: Text,
}

pub data MessageIndexes { from: store.Index<Text>, id: store.Index<(Text, Text)> }

pub MessageIndexes is store.Indexes<Int, Message> {
  fn add_keys(edit self, _number: Int, message: Message) {
    Incoming { from, id, .. } = message.incoming
    @from.add(from)
    if id is some(given) { @id.add((from, given)) }
  }
}

// Messages are numbered from 1 as they arrive.
pub type Messages = store.Table<Int, Message, store.InMemory, MessageIndexes>

// Finds the message that a gateway is posting again. One that only shares its id is a new message,
// since some gateways reuse them.
pub fn find_posted(messages: Messages, incoming: Incoming) -> (Int, Message)? {
  claim if result is some((number, posted)) {
    incoming.id is not none
      and posted.incoming == incoming
      and messages.row(number) is some(kept)
      and identical(kept, posted)
  } else {
    incoming.id is none or every number: Int { messages.row(number)?.incoming != incoming }
  }

  id = try incoming.id
  for row in messages.all_with_key(it => it.id, (incoming.from, id)) {
    if row.value().incoming == incoming { return (row.key(), row.value()) }
  }

  none
}
