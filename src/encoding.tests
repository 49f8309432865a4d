pub table Encoding | mark: Str {
  utf8             | ""
  marked_utf8      | "\u{feff}"
  little_endian    | "\u{feff}"
  big_endian       | "\u{feff}"
}

pub fn encoded(text: Str, encoding: Encoding) -> List<u8> {
  marked = encoding.mark + text
  match encoding {
    :utf8 | :marked_utf8 => marked.into_bytes()
    :little_endian => marked.to_utf16().flat_map(unit => copy unit.le_bytes()[..])
    :big_endian => marked.to_utf16().flat_map(unit => copy unit.be_bytes()[..])
  }
}

test "any text comes back from any encoding" (text: Text, encoding: Encoding) {
  expect decode(encoded(text, encoding)) == encoding.mark + text
}

test "the mark gives the byte order" {
  expect decode([0xff, 0xfe, 0xb5, 0, 'm', 0, 0x0a, 0x01]) == "\u{feff}\u{b5}m\u{10a}"
  expect decode([0xfe, 0xff, 0, 0xb5, 0, 'm', 0x01, 0x0a]) == "\u{feff}\u{b5}m\u{10a}"
}

test "what can't be decoded isn't dropped" {
  expect decode([0xff, 0xfe, '1', 0, '2']) == "\u{feff}1\u{fffd}"
  expect decode([0xfe, 0xff, 0xd8, 0, 0, '1']) == "\u{feff}\u{fffd}1"
  expect decode(['1', 0xb5, '2']) == "1\u{fffd}2"
}
