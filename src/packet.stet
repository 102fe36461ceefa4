// TFTP's packets (RFC 1350, section 5), as a server that only receives files sees them.

pub const block_size = 512

pub type Packet =
  | write_request(name: [u8], mode: [u8])
  | read_request
  | block(number: u16, body: [u8])
  | ack
  | error

  // A write request or a block that isn't well formed.
  | malformed

  // It doesn't begin with one of TFTP's opcodes.
  | not_tftp

// The codes are the protocol's.
pub table Refusal       | code: u16 | message: Str {
  busy                  | 0         | "the server is busy, so try again later"
  disk_failed           | 0         | "the proof couldn't be stored"
  folder_missing        | 0         | "the folder is missing"
  port_in_use           | 0         | "this port had an unfinished upload, so send the proof again"
  stopping              | 0         | "the server is shutting down"
  timed_out             | 0         | "the next block didn't come in time"
  name_not_utf8         | 2         | "the name must be UTF-8"
  name_blank            | 2         | "the name is blank"
  name_too_long         | 2         | "a name can have at most 255 bytes"
  name_has_folder       | 2         | "a name can't have a folder, so leave out any slash or backslash"
  name_has_leading_dot  | 2         | "a name can't have a leading dot"
  name_gets_leading_dot | 2         | "the name has a leading dot once its spaces are dropped"
  name_has_control      | 2         | "the name has a control character, such as a tab"
  name_has_separator    | 2         | "the name has a line or paragraph separator (U+2028 or U+2029)"
  name_has_direction    | 2         | "the name has an invisible mark that changes the text's direction"
  name_has_private_use  | 2         | "the name has a private-use character from U+10FE80 to U+10FEFF"
  next_name_too_long    | 2         | "the next revision's name would have more than 255 bytes"
  disk_full             | 3         | "the disk is full"
  too_large             | 3         | "a proof can have at most 33553919 bytes"
  download              | 4         | "this server only accepts uploads"
  not_octet             | 4         | "only octet (binary) mode is supported"
  illegal_packet        | 4         | "illegal TFTP operation"
  unknown_sender        | 5         | "unknown transfer ID"
  name_taken            | 6         | "a proof with that name already exists"
  no_number_left        | 6         | "that proof has reached revision 999"
}

pub Refusal is Shown {
  fn text(self) -> LogLine { "{@message}" }
}

pub fn parse(bytes: [u8]) -> Packet {
  // A block is exactly what follows the header, and every datagram of that form is read as one.
  claim (result is :block(_, _)) == (4 <= bytes.size <= 516 and bytes[0] == 0 and bytes[1] == 3)
  claim if result is :block(number, body) {
    number == Int(bytes[2]) * 256 + bytes[3] and body == bytes[4..]
  }

  match bytes.be16(0) else 0 {
    1 => :read_request
    2 => parse_write_request(bytes[2..]) else :malformed
    3 => parse_block(bytes[2..]) else :malformed
    4 => :ack
    5 => :error
    else => :not_tftp
  }
}

// The name and the mode each end with a zero byte. Any options come after that, and are ignored.
fn parse_write_request(fields: [u8]) -> Packet? {
  (name, after_name) = fields.cut(0)
  (mode, options) = (try after_name).cut(0)
  if options is none { return none }
  :write_request(name, mode)
}

fn parse_block(fields: [u8]) -> Packet? {
  number = try fields.be16(0)
  body = fields[2..]
  if body.size > block_size { return none }
  :block(number, body)
}

// Whether a sender who has no upload should be told that this packet is refused. An error or
// another protocol's datagram gets no answer, or two servers could answer each other forever.
pub fn Packet.deserves_answer(self) -> Bool { self is not :error | :not_tftp }

pub fn ack_bytes(number: u16) -> List<u8> {
  claim result.size == 4 and result.be16(0) == 4 and result.be16(2) == number

  concat([[0, 4], number.be_bytes()])
}

pub fn error_bytes(refusal: Refusal) -> List<u8> {
  concat([[0, 5], refusal.code.be_bytes(), refusal.message, [0]])
}
