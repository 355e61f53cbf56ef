// Short hashes, which name a thread's files and tell a second copy from a new message.
import codec
import sha256
import ./messages
import ./spool { Id }

pub fn of(contents: [u8]) -> Id { codec.hex(sha256.sha256(contents)[..12]) }

// This is the same for each copy of a message, however a relay has marked it.
pub fn of_message(raw: [u8]) -> Id { of(messages.without_relay_fields(raw)) }
