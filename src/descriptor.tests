fn with_attributes(count: Size) -> Text {
  members = List.filled_by(count, i => "\"a{i}\":1")
  "\{{members.join(",")}}"
}

test "a descriptor is kept on one line, with its numbers as they were written" {
  parsed = parse(` { "codec": "a\nb", "fps": 29.970, "hdr": true } `)
  expect parsed.json == `{"codec":"a\nb","fps":29.970,"hdr":true}`
}

test "anything but a flat object of named values is refused" {
  text = each(
    "",
    "[]",
    "7",
    `{"a":1`,
    `{"a":1,"a":2}`,
    `{"a":null}`,
    `{"a":[1]}`,
    `{"a":{}}`,
    `{"":1}`,
    `{"a b":1}`,
    `{"1a":1}`,
    `{"a\n":null}`,
    `{"a":1e1000}`,
    `{"a":1e-99999999999999999999}`,
  )
  expect parse(text) fails BadDescriptor { .. }
}

expect parse(with_attributes(64)).attributes.size == 64
expect parse(with_attributes(65)) fails BadDescriptor { .. }

// Clients are sent a descriptor that's safe to print, and that reads back as what was matched.
fn expect_safe_copy(quoted: Str) {
  parsed = parse("\{\"a\":{quoted}}")
  expect not parsed.json.char_list().any(char => char.is_unsafe_to_print())
  expect not json.has_lone_surrogate(parsed.json)
  expect parse(parsed.json).attributes == parsed.attributes
}

test "any text is sent on safely" (text: Text) { expect_safe_copy(json.quote(text)) }

test "every character that's unsafe to print is sent on safely" {
  for code in 0..0x11_0000 {
    char = Char.of(u32(code)) else continue
    if char.is_unsafe_to_print() { expect_safe_copy(json.quote("a{char}b")) }
  }
}

test "half of a surrogate pair, which many JSON readers refuse, isn't sent on" {
  expect_safe_copy(each(`"a\ud800"`, `"\udc00\u2028"`))
}
