fn with_attributes(count: Size) -> Text {
  members = List.filled_by(count, i => "\"a{i}\":1")
  "\{{members.join(",")}}"
}

test "a descriptor is kept on one line, with its numbers as they were written" {
  parsed = parse(` { "codec": "a\nb", "fps": 29.970, "hdr": true } `)
  expect parsed.json == `{"codec":"a\nb","fps":29.970,"hdr":true}`
}

test "anything but a flat object of named values is refused" {
  text = each(
    "",
    "[]",
    "7",
    `{"a":1`,
    `{"a":1,"a":2}`,
    `{"a":null}`,
    `{"a":[1]}`,
    `{"a":{}}`,
    `{"":1}`,
    `{"a b":1}`,
    `{"1a":1}`,
    `{"a\n":null}`,
    `{"a":1e1000}`,
    `{"a":1e-99999999999999999999}`,
  )
  expect parse(text) fails BadDescriptor { .. }
}

expect parse(with_attributes(64)).attributes.size == 64
expect parse(with_attributes(65)) fails BadDescriptor { .. }

// Clients are sent a descriptor that's safe to print, and that reads back as what was matched.
fn expect_safe_copy(quoted: Str) {
  parsed = parse("\{\"a\":{quoted}}")
  expect not parsed.json.char_list().any(char => char.is_unsafe_to_print())
  expect not json.has_lone_surrogate(parsed.json)
  expect parse(parsed.json).attributes == parsed.attributes
}

test "any text is sent on safely" (text: Text) { expect_safe_copy(json.quote(text)) }

test "every character that's unsafe to print is sent on safely" {
  for code in 0..0x11_0000 {
    char = Char.of(u32(code)) else continue
    if char.is_unsafe_to_print() { expect_safe_copy(json.quote("a{char}b")) }
  }
}

test "half of a surrogate pair, which many JSON readers refuse, isn't sent on" {
  expect_safe_copy(each(`"a\ud800"`, `"\udc00\u2028"`))
}

test "changes keep the other attributes in their places, and put new ones at the end" {
  before = parse(`{"codec":"h264","slots":2,"region":"eu","fps":29.970,"max":1E+3}`)
  after = before.with_changes(` {"gpu":true, "slots":1.0, "region":null, "a":"b", "zone":null} `)
  expect after.json == `{"codec":"h264","slots":1.0,"fps":29.970,"max":1E+3,"gpu":true,"a":"b"}`
  expect after.attributes == parse(after.json).attributes
}

test "changes are held to a descriptor's rules, even where they only remove" {
  changes = each(
    "",
    "null",
    "[]",
    `{"a":1`,
    `{"a":1,"a":null}`,
    `{"a":[1]}`,
    `{"b":{"c":null}}`,
    `{"":null}`,
    `{"9x":null}`,
    `{"a\n":1}`,
    `{"a":1e1000}`,
  )
  expect parse(`{"a":0}`).with_changes(changes) fails BadDescriptor { .. }
}

test "the count of attributes is that of the result, and not of the changes" {
  full = parse(with_attributes(64))
  expect full.with_changes(`{"b":1}`) fails BadDescriptor { .. }
  expect full.with_changes(`{"b":1,"a0":null}`).attributes.size == 64
  expect full.with_changes(with_attributes(300).replace(":1", ":null")).json == "\{}"
}

test "a result may have 4096 bytes as it's sent on" {
  before = parse("\{\"t\":\"{"x".repeat(4000)}\"}")
  expect before.with_changes("\{\"u\":\"{"x".repeat(81)}\"}").json.size == 4096
  expect before.with_changes("\{\"u\":\"{"x".repeat(82)}\"}") fails BadDescriptor { .. }

  // A DEL is sent on as six bytes, and an escaped letter as one.
  expect before.with_changes("\{\"u\":\"{"\u{7f}".repeat(14)}\"}") fails BadDescriptor { .. }
  expect before.with_changes("\{\"u\":\"{`\u0041`.repeat(81)}\"}").json.size == 4096
}

test "a descriptor that escaping has made too large can only be changed to one that fits" {
  before = parse("\{\"n\":1,\"t\":\"{"\u{7f}".repeat(4000)}\"}")
  expect before.with_changes(each("\{}", `{"n":2}`)) fails BadDescriptor { .. }
  expect before.with_changes(`{"t":null}`).json == `{"n":1}`
}

type Name = a | b | c | d

table Setting | written: Str {
  removed     | "null"
  whole       | "8"
  point       | "8.0"
  huge        | "-1e400"
  flag        | "false"
  escaped     | `"\"\u2028\\"`
}

fn object_of(members: [(Name, Setting)]) -> Text {
  "\{{members.map(((name, setting)) => "\"{name.name}\":{setting.written}").join(",")}}"
}

test "a run of changes gives what a plain list does" (updates: List<Map<Name, Setting>>) {
  var actual = parse("\{}"), model = List<(Name, Setting)>()
  for changes in updates {
    for name, setting in changes {
      match (model.find_where(member => member.0 == name), setting) {
        (some(at), :removed) => _ = model.remove(at)
        (some(at), _) => model[at] = (name, setting)
        (none, :removed) => {}
        (none, _) => model.push((name, setting))
      }
    }

    actual = actual.with_changes(object_of(changes.map((name, setting) => (name, setting))))
    expect actual.json == object_of(model)
    expect actual.attributes == parse(object_of(model)).attributes
  }
}

test "any text is left as it is by a change to another attribute" (text: Text) {
  before = parse("\{\"a\":{json.quote(text)},\"b\":1}")
  expected = parse("\{\"a\":{json.quote(text)}}")
  if expected.json.size <= 4096 {
    expect before.with_changes(`{"b":null}`).json == expected.json
  } else {
    expect before.with_changes(`{"b":null}`) fails BadDescriptor { .. }
  }
}
