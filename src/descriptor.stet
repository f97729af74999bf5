// What a service says about itself: a flat JSON object of texts, numbers and booleans.
import decimal
import filters
import json

const max_attributes = 64
const max_digits = 1000  // on each side of a number's point, once its exponent is applied

// Numbers are exact, so that rounding never moves one across the end of a range.
pub type Number = decimal.Unbounded

pub type Descriptor {
  attributes: filters.Record,
  pub readonly json: Text,  // on one line, as clients are sent it
}

pub data BadDescriptor { reason: Text }

// Returns none if the attribute is missing, or isn't a number.
pub fn Descriptor.number(self, name: Str) -> read Number? {
  if @attributes.get(name) is some(:decimal(number)) { number } else { none }
}

// A missing attribute counts as null. A condition that hangs on comparing values of different
// kinds has no answer, and doesn't pass.
pub fn Descriptor.passes(self, condition: filters.Filter) -> Bool {
  answer = condition.evaluate(name => @attributes.get(name.text) else :null, (_, _) => none)
  answer == true
}

// Whether an attribute can have this name.
pub fn is_name(text: Str) -> Bool {
  first = text.get(0) else return false
  not first.is_digit()
    and text.bytes.all(byte => byte.is_letter() or byte.is_digit() or byte == '_')
}

// The library only keeps an exponent exactly up to a point, so a huge one is refused.
pub fn parse_number(text: Str) -> Number? {
  number = try decimal.Unbounded.read(text)
  (whole_digits, places) = number.size()
  if whole_digits <= max_digits and places <= max_digits { number } else { none }
}

pub fn parse(text: Str) -> Descriptor fails BadDescriptor {
  document = json.parse(text) catch _ {
    fail BadDescriptor { reason: "it isn't JSON, or it repeats a name" }
  }

  members = document.root().as_object() else fail BadDescriptor { reason: "it isn't an object" }
  var attributes = filters.Record()
  for member in members {
    if not is_name(member.name) {
      fail BadDescriptor { reason: "a name is letters, digits and _, and can't begin with a digit" }
    }

    if attributes.size == max_attributes {
      fail BadDescriptor { reason: "it has more than {max_attributes} attributes" }
    }

    attributes[member.name] = parse_value(member)
  }

  Descriptor { attributes, json: document.json() }
}

fn parse_value(member: json.Member) -> filters.Value fails BadDescriptor {
  match member.value.value() {
    :text(text) => :text(text)
    :bool(flag) => :bool(flag)
    :number(written) => :decimal(parse_number(written)
      else fail BadDescriptor { reason: "{member.name} has too many digits" })
    :null | :list(_) | :object(_) | :raw | :missing => fail BadDescriptor {
      reason: "{member.name} isn't a text, a number or a boolean",
    }
  }
}
