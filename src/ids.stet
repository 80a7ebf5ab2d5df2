import codec

// An id from `tx.new_id()` starts with a counter, whose gaps would count other people's orders.
pub fn random() -> Text { codec.hex(Random.bytes(16)) }
