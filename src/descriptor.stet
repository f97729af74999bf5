// What a service says about itself: a flat JSON object of texts, numbers and booleans.
import decimal
import filters
import json

const max_attributes = 64
const max_changed_size = 4096  // in bytes, as it's sent on
const max_digits = 1000        // on each side of a number's point, once its exponent is applied

// Numbers are exact, so that rounding never moves one across the end of a range.
pub type Number = decimal.Unbounded

pub type Descriptor {
  attributes: filters.Record,
  pub readonly json: Text,  // on one line and safe to print, as clients are sent it
}

pub data BadDescriptor { reason: Text }

// Returns none if the attribute is missing, or isn't a number.
pub fn Descriptor.number(self, name: Str) -> read Number? {
  if @attributes.get(name) is some(:decimal(number)) { number } else { none }
}

// A missing attribute counts as null. A condition that hangs on comparing values of different
// kinds has no answer, and doesn't pass.
pub fn Descriptor.passes(self, condition: filters.Filter) -> Bool {
  answer = condition.evaluate(name => @attributes.get(name.text) else :null, (_, _) => none)
  answer == true
}

// Whether an attribute can have this name.
pub fn is_name(text: Str) -> Bool {
  first = text.get(0) else return false
  not first.is_digit()
    and text.bytes.all(byte => byte.is_letter() or byte.is_digit() or byte == '_')
}

// The library only keeps an exponent exactly up to a point, so a huge one is refused.
pub fn parse_number(text: Str) -> Number? {
  number = try decimal.Unbounded.read(text)
  (whole_digits, places) = number.size()
  if whole_digits <= max_digits and places <= max_digits { number } else { none }
}

pub fn parse(text: Str) -> Descriptor fails BadDescriptor {
  document = parse_json(text)
  from_members(members_of(document))
}

// `changes` is written like a descriptor, in which null removes an attribute. The attributes that
// stay keep their places, and new ones go at the end.
pub fn Descriptor.with_changes(self, changes: Str) -> Descriptor fails BadDescriptor {
  current = parse_json(@json)
  requested = parse_json(changes)
  var members = Map<Text, json.Member>()
  for member in members_of(current) + members_of(requested) {
    check_name(member.name)
    members[member.name] = member
  }

  changed = from_members(members.values().filter(member => member.value.value() is not :null))
  if changed.json.size > max_changed_size {
    fail BadDescriptor { reason: "it would be over {max_changed_size} bytes" }
  }

  changed
}

fn parse_json(text: Str) -> json.Doc fails BadDescriptor {
  json.parse(text) catch _ {
    fail BadDescriptor { reason: "it isn't JSON, or it repeats a name" }
  }
}

fn members_of(document: json.Doc) -> List<json.Member> fails BadDescriptor {
  members = document.root().as_object() else fail BadDescriptor { reason: "it isn't an object" }
  members.list()
}

fn check_name(name: Str) fails BadDescriptor {
  if not is_name(name) {
    fail BadDescriptor { reason: "a name is letters, digits and _, and can't begin with a digit" }
  }
}

fn from_members(members: [json.Member]) -> Descriptor fails BadDescriptor {
  var attributes = filters.Record(), written = json.object()
  for member in members {
    check_name(member.name)
    if attributes.size == max_attributes {
      fail BadDescriptor { reason: "it has more than {max_attributes} attributes" }
    }

    value = parse_value(member)
    shown = if value is :text(content) { quote_safely(content) } else { member.value.json() }
    written = written.raw(member.name, shown)
    attributes[member.name] = value
  }

  Descriptor { attributes, json: written.finish() }
}

// JSON allows some characters that could pass for a line's end, or that a terminal would obey.
fn quote_safely(text: Str) -> Text {
  var quoted = ""
  for char in json.quote(text).chars {
    if char.is_unsafe_to_print() { quoted.add(escape(char)) } else { quoted.push_char(char) }
  }

  quoted
}

fn escape(char: Char) -> Text {
  code = Int(char)
  if code < 0x1_0000 { return "\\u{code.hex(4)}" }
  offset = code - 0x1_0000
  "\\u{(0xd800 + offset / 0x400).hex(4)}\\u{(0xdc00 + offset % 0x400).hex(4)}"
}

fn parse_value(member: json.Member) -> filters.Value fails BadDescriptor {
  match member.value.value() {
    :text(text) => :text(text)
    :bool(flag) => :bool(flag)
    :number(written) => :decimal(parse_number(written)
      else fail BadDescriptor { reason: "{member.name} has too many digits" })
    :null | :list(_) | :object(_) | :raw | :missing => fail BadDescriptor {
      reason: "{member.name} isn't a text, a number or a boolean",
    }
  }
}
