// Turns a log's bytes into text.

// It's UTF-16 if it starts with that byte-order mark, and otherwise UTF-8. What can't be decoded
// becomes U+FFFD, since lab software often writes its notes in an older encoding. That can't change
// a number, and stops the run if it's in one.
pub fn decode(bytes: [u8]) -> Text {
  (high, low) = match bytes {
    [0xfe, 0xff, ..] => (0, 1)
    [0xff, 0xfe, ..] => (1, 0)
    else => return bytes.utf8_lossy()
  }

  var units =
    List.filled_by(bytes.size / 2, i => (u16(bytes[2 * i + high]) << 8) | u16(bytes[2 * i + low]))

  // Half a character may be all that's left of a number's last digit.
  if bytes.size % 2 == 1 { units.push(0xfffd) }
  Text.from_utf16(units)
}
