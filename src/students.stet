// Who a student is.

const max_name_size = 32
const min_key_size = 8
const max_key_size = 64

// Other students see a name, so it has nothing that could pass for another field or line.
pub type Name = Text where 1 <= it.size <= max_name_size and it.bytes.all(is_name_byte)

fn is_name_byte(byte: u8) -> Bool {
  byte.is_letter() or byte.is_digit() or byte is '-' | '_' | '.'
}

// Other modules can compare keys, but can't read or print one, so no reply or log can show it.
pub type StudentKey { text: Text }

pub StudentKey is Equal

pub fn StudentKey.read(word: Str) -> StudentKey? {
  if min_key_size <= word.size <= max_key_size and word.bytes.all(is_name_byte) {
    StudentKey { text: word }
  } else {
    none
  }
}

pub type ConnectionId = distinct Int

// Without a key, a student is one connection, and two of them may give the same name.
pub type StudentId = guest(ConnectionId) | keyed(name: Name, key: StudentKey)

// A student on one of their connections.
pub data Student { id: StudentId, name: Name, connection: ConnectionId }

pub fn Student.has_key(self) -> Bool { @id is :keyed(_, _) }
