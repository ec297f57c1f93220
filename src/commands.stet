// Reads the lines that a student sends.

const max_name_size = 32

// Other students see a name, so it has nothing that could pass for another field or line.
pub type Name = Text where 1 <= it.size <= max_name_size and it.bytes.all(is_name_byte)

fn is_name_byte(byte: u8) -> Bool {
  byte.is_letter() or byte.is_digit() or byte is '-' | '_' | '.'
}

// Reads `hello NAME`, which has to be a connection's first line.
pub fn parse_hello(line: [u8]) -> Name? {
  ["hello", name] = (try line.utf8()).words().list() else return none
  Name.of(name)
}
