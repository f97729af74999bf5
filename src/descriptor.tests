fn with_attributes(count: Size) -> Text {
  members = List.filled_by(count, i => "\"a{i}\":1")
  "\{{members.join(",")}}"
}

test "a descriptor is kept on one line, with its numbers as they were written" {
  parsed = parse(` { "codec": "a\nb", "fps": 29.970, "hdr": true } `)
  expect parsed.json == `{"codec":"a\nb","fps":29.970,"hdr":true}`
}

test "anything but a flat object of named values is refused" {
  text = each(
    "",
    "[]",
    "7",
    `{"a":1`,
    `{"a":1,"a":2}`,
    `{"a":null}`,
    `{"a":[1]}`,
    `{"a":{}}`,
    `{"":1}`,
    `{"a b":1}`,
    `{"1a":1}`,
    `{"a\n":null}`,
    `{"a":1e1000}`,
    `{"a":1e-99999999999999999999}`,
  )
  expect parse(text) fails BadDescriptor { .. }
}

expect parse(with_attributes(64)).attributes.size == 64
expect parse(with_attributes(65)) fails BadDescriptor { .. }
