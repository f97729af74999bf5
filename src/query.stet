// A standing query: any number of ranges, and then a condition.
//
//     width=1280..3840 fps=29.97..60 where codec = "h264" and region in ("eu", "us")
import decimal
import filters { Filter }
import ./descriptor { Descriptor, Number }

const max_query_size = 1024

const wildcards = ascii_set("%_")

// How many of a pattern's words are looked for before it's tried. Each takes a copy of the
// attribute's name, and a pass over its text.
const max_words_sought = 3

pub data Range { name: Text, low: Number, high: Number }

pub type Query {
  pub readonly ranges: List<Range>,
  pub readonly condition: Filter,
  pub readonly text: Text,  // as the client wrote it
}

pub data BadQuery { reason: Text }

pub fn Query.matches(self, offer: Descriptor) -> Bool {
  claim result == (offer.passes(@condition) and every range in @ranges { range.matches(offer) })

  @ranges.all(range => range.matches(offer)) and offer.passes(@condition)
}

pub fn Range.matches(self, offer: Descriptor) -> Bool {
  claim result == (offer.number(@name) is some(n) and is_at_most(@low, n) and is_at_most(n, @high))

  value = offer.number(@name) else return false
  @low.compare(value) <= 0 and value.compare(@high) <= 0
}

spec fn is_at_most(a: Number, b: Number) -> Bool { a.compare(b) != 1 }

pub fn parse(text: Str) -> Query fails BadQuery {
  if text.size > max_query_size { fail BadQuery { reason: "it's over {max_query_size} bytes" } }

  // An operator is shown the text, so it mustn't be able to pass for other lines.
  if text.char_list().any(char => char.is_unsafe_to_print()) {
    fail BadQuery { reason: "it has a control character" }
  }

  var ranges = List<Range>(), rest = text.trim()
  while not rest.is_empty() {
    (word, after) = rest.cut(' ')
    rest = (after else "").trim_start()
    if word == "where" {
      return Query { ranges, condition: parse_condition(rest), text }
    }

    ranges.push(parse_range(word))
  }

  Query { ranges, condition: filters.everything(), text }
}

fn parse_range(word: Str) -> Range fails BadQuery {
  range = read_range(word) else fail BadQuery { reason: "expected NAME=LOW..HIGH or where: {word}" }
  if range.low.compare(range.high) > 0 {
    fail BadQuery { reason: "the low end of {range.name} is above its high end" }
  }

  range
}

fn read_range(word: Str) -> Range? {
  (name, ends) = word.cut('=')
  (low, high) = (try ends).cut_text("..")

  // 0...5 could be from 0 to .5, or from 0. to 5.
  if not descriptor.is_name(name) or word.contains("...") { return none }
  Range { name, low: try descriptor.parse_number(low), high: try descriptor.parse_number(try high) }
}

fn parse_condition(text: Str) -> Filter fails BadQuery {
  if text.is_empty() { fail BadQuery { reason: "where needs a condition" } }
  condition = filters.parse(text) catch e { fail BadQuery { reason: e.public_message() } }
  if not fits_descriptors(condition) {
    fail BadQuery { reason: "attributes are flat, and are only texts, numbers and booleans" }
  }

  if lacks_quotes(condition) {
    fail BadQuery { reason: "a text needs quotes, and only <, <=, > and >= compare two attributes" }
  }

  prepare(condition)
}

// `region = eu` reads as a comparison of two attributes, which is hardly ever what was meant.
fn lacks_quotes(filter: Filter) -> Bool {
  match filter {
    :all_of(parts) | :any_of(parts) | :none_of(parts) => parts.any(lacks_quotes)
    :compare(:field(_), :equal | :contains | :starts_with | :like, :field(_)) => true
    :compare(_, _, _) | :one_of(_, _) | :is_null(_) | :exists(_, _) => false
  }
}

// Puts each comparison in a form that the library answers rightly and quickly.
fn prepare(filter: Filter) -> Filter {
  match filter {
    :all_of(parts) => :all_of(parts.map(prepare))
    :any_of(parts) => :any_of(parts.map(prepare))
    :none_of(parts) => :none_of(parts.map(prepare))
    :one_of(operand, values) => one_of_by_kind(operand, values.map(as_stored))
    :compare(:field(name), :like, :value(:text(pattern))) => quick_like(name.text, pattern)
    :compare(left, comparison, right) =>
      :compare(prepare_side(left), comparison, prepare_side(right))
    :is_null(_) | :exists(_, _) => filter
  }
}

fn prepare_side(side: filters.Operand) -> filters.Operand {
  if side is :value(value) { :value(as_stored(value)) } else { side }
}

// A descriptor's numbers are decimals, and the library would convert an int for each comparison.
fn as_stored(value: filters.Value) -> filters.Value {
  if value is :int(number) { :decimal(decimal.Unbounded.of_int(number)) } else { value }
}

// The library gives up on an `in` at the first value of another kind, so `n in ("a", 1)` would miss
// a 1. Such a list is tried one kind at a time.
fn one_of_by_kind(operand: filters.Operand, values: [filters.Value]) -> Filter {
  kinds = values.group_by(value => (value is :text(_), value is :bool(_))).values()
  if kinds.size <= 1 { return :one_of(operand, values) }
  :any_of(kinds.map(kind => Filter.one_of(operand, kind)))
}

// After a `%`, the library tries a pattern at each character in turn, which takes over ten times as
// long as a `contains`. So a text is first searched for the longest words that come after one.
fn quick_like(name: Str, pattern: Str) -> Filter {
  middle = pattern.trim_chars("%")
  if pattern.starts_with("%") and pattern.ends_with("%") and middle.find_in(wildcards) is none {
    return filters.compare(name, :contains, :text(middle))
  }

  like = filters.compare(name, :like, :text(pattern))
  (_, rest) = pattern.cut('%')
  words = (rest else "").split_in(wildcards).filter(word => not word.is_empty())
  if words.is_empty() { return like }
  longest = words.sorted_by(word => -word.size).first_items(max_words_sought)
  :all_of(longest.map(word => filters.compare(name, :contains, :text(word))) + [like])
}

// A filter can also speak of related rows and of dates. It would then never match, and its client
// would wait without knowing why.
fn fits_descriptors(filter: Filter) -> Bool {
  match filter {
    :all_of(parts) | :any_of(parts) | :none_of(parts) => parts.all(fits_descriptors)
    :compare(left, _, right) => operand_fits(left) and operand_fits(right)
    :one_of(operand, values) => operand_fits(operand) and values.all(value_fits)
    :is_null(operand) => operand_fits(operand)
    :exists(_, _) => false
  }
}

fn operand_fits(operand: filters.Operand) -> Bool {
  match operand {
    :field(name) => name.levels_up == 0 and descriptor.is_name(name.text)
    :value(value) => value_fits(value)
  }
}

fn value_fits(value: filters.Value) -> Bool { value is not :date(_) | :time(_) }
