// The log of every text message that has arrived.

pub type Phone = Text where 1 <= it.size <= 64

pub data Message {
  via: Text,  // the name of the caller who posted it
  from: Phone,
  text: Text,  // exactly as it arrived
  received_at: Moment,
}
