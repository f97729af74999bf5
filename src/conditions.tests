// Compares queries with a plain model of what README.md and NOTES.md say of them. The model shares
// nothing with the code: it's given values, and the code is given the text that they're written as.
import ./descriptor
import ./query

type Name = x | y | z
type Halves = Int where -3 <= it <= 3

// These differ in case, aren't all ASCII, and include the wildcards of `like`.
table Letter   | written: Str | folded: Str {
  a            | "a"          | "a"
  upper_a      | "A"          | "a"
  b            | "b"          | "b"
  accent       | "é"          | "é"
  upper_accent | "É"          | "É"
  percent      | "%"          | "%"
  underscore   | "_"          | "_"
}

type Word = List<Letter> where it.size <= 3
type Value = number(Halves) | text(Word) | flag(Bool)
type Values = List<Value> where it.size <= 4
type Side = attribute(Name) | value(Value)

table Operator | written: Str {
  equal        | "="
  unequal      | "!="
  less         | "<"
  at_most      | "<="
  greater      | ">"
  at_least     | ">="
  contains     | "contains"
  starts_with  | "starts_with"
  like         | "like"
}

type Condition =
  | compare(Side, Operator, Side)
  | among(Name, Values)
  | not_among(Name, Values)
  | missing(Name)
  | present(Name)
  | bare(Name)
  | negated(Condition)
  | both(Condition, Condition)
  | either(Condition, Condition)

data Span { name: Name, low: Halves, high: Halves }
type Spans = List<Span> where it.size <= 2

// An attribute that's none is missing.
data Offer { x: Value?, y: Value?, z: Value? }

// ## The model

type Answer = yes | no | unknown

fn answer_of(is_true: Bool) -> Answer {
  if is_true { :yes } else { :no }
}

table opposite(answer: Answer) -> Answer {
  :yes     => :no
  :no      => :yes
  :unknown => :unknown
}

fn any_of(answers: [Answer]) -> Answer {
  if answers.has(:yes) { :yes } else if answers.has(:unknown) { :unknown } else { :no }
}

fn all_of(answers: [Answer]) -> Answer {
  if answers.has(:no) { :no } else if answers.has(:unknown) { :unknown } else { :yes }
}

fn Offer.get(self, name: Name) -> Value? {
  match name {
    :x => @x
    :y => @y
    :z => @z
  }
}

fn Offer.side(self, side: Side) -> Value? {
  match side {
    :attribute(name) => @get(name)
    :value(value) => value
  }
}

fn Offer.answer(self, condition: Condition) -> Answer {
  match condition {
    :compare(left, operator, right) => compare(@side(left), operator, @side(right))
    :among(name, values) => any_of(values.map(value => compare(@get(name), :equal, value)))
    :not_among(name, values) => all_of(values.map(value => compare(@get(name), :unequal, value)))
    :missing(name) => answer_of(@get(name) is none)
    :present(name) => answer_of(@get(name) is not none)
    :bare(name) => compare(@get(name), :equal, Value.flag(true))
    :negated(inner) => opposite(@answer(inner))
    :both(first, second) => all_of([@answer(first), @answer(second)])
    :either(first, second) => any_of([@answer(first), @answer(second)])
  }
}

// Two attributes can only be put in order. Anywhere else, one is taken for a text without quotes.
fn lacks_quotes(condition: Condition) -> Bool {
  match condition {
    :compare(:attribute(_), operator, :attribute(_)) =>
      operator is not :less | :at_most | :greater | :at_least
    :negated(inner) => lacks_quotes(inner)
    :both(first, second) | :either(first, second) => lacks_quotes(first) or lacks_quotes(second)
    else => false
  }
}

fn compare(left: Value?, operator: Operator, right: Value?) -> Answer {
  (some(a), some(b)) = (left, right) else return answer_of(operator == :unequal)
  order = order_of(a, b) else return :unknown
  match operator {
    :equal => answer_of(order == 0)
    :unequal => answer_of(order != 0)
    :less => answer_of(order < 0)
    :at_most => answer_of(order <= 0)
    :greater => answer_of(order > 0)
    :at_least => answer_of(order >= 0)
    :contains | :starts_with | :like => {
      (:text(word), :text(part)) = (a, b) else return :unknown
      answer_of(match operator {
        :contains => folded(word).contains(folded(part))
        :starts_with => folded(word).starts_with(folded(part))
        else => is_like(word, part)
      })
    }
  }
}

fn order_of(left: Value, right: Value) -> Int? {
  match (left, right) {
    (:number(a), :number(b)) => a - b
    (:flag(a), :flag(b)) => Int(a) - Int(b)
    (:text(a), :text(b)) => Int(spelled(a) > spelled(b)) - Int(spelled(a) < spelled(b))
    else => none
  }
}

fn is_like(word: [Letter], pattern: [Letter]) -> Bool {
  wanted = pattern.first() else return word.is_empty()
  if wanted == :percent and is_like(word, pattern[1..]) { return true }
  letter = word.first() else return false
  if wanted == :percent { return is_like(word[1..], pattern) }
  (wanted == :underscore or wanted.folded == letter.folded) and is_like(word[1..], pattern[1..])
}

fn spelled(word: [Letter]) -> Text { word.map(letter => letter.written).join("") }

fn folded(word: [Letter]) -> Text { word.map(letter => letter.folded).join("") }

// ## As a client writes them

fn number_text(halves: Halves) -> Text { "{F64(halves) / 2.0}" }

fn Value.written(self) -> Text {
  match self {
    :number(halves) => number_text(halves)
    :text(word) => "\"{spelled(word)}\""
    :flag(flag) => "{flag}"
  }
}

fn Side.written(self) -> Text {
  match self {
    :attribute(name) => name.name
    :value(value) => value.written()
  }
}

fn Offer.written(self) -> Text {
  members =
    Name.all.filter_map(name => @get(name).map(value => "\"{name.name}\":{value.written()}"))
  "\{{members.join(",")}}"
}

fn listed(values: [Value]) -> Text { "({values.map(value => value.written()).join(", ")})" }

// It has no more parentheses than it needs if `not` binds tightest, and then `and`.
fn Condition.written(self) -> Text {
  match self {
    :compare(left, operator, right) => "{left.written()} {operator.written} {right.written()}"
    :among(name, values) => "{name.name} in {listed(values)}"
    :not_among(name, values) => "{name.name} not in {listed(values)}"
    :missing(name) => "{name.name} = null"
    :present(name) => "{name.name} != null"
    :bare(name) => name.name
    :negated(inner) => "not {inner.grouped_if(inner is :both(_, _) | :either(_, _))}"
    :both(first, second) =>
      "{first.grouped_if(first is :either(_, _))} and {second.grouped_if(second is :either(_, _))}"
    :either(first, second) => "{first.written()} or {second.written()}"
  }
}

fn Condition.grouped_if(self, is_grouped: Bool) -> Text {
  if is_grouped { "({@written()})" } else { @written() }
}

fn matches(text: Str, offer: Offer) -> Bool {
  query.parse(text).matches(descriptor.parse(offer.written()))
}

// Tries the condition and its `not`, which tells a false condition from one that has no answer.
fn expect_agreement(condition: Condition, offer: Offer) {
  text = condition.written()
  if lacks_quotes(condition) {
    _ = query.parse("where {text}") catch e {
      expect e.reason.contains("quotes")
      return
    }

    panic("it was accepted: {text}")
  }

  answers = (matches("where {text}", offer), matches("where not ({text})", offer))
  expect answers == (offer.answer(condition) == :yes, offer.answer(condition) == :no)
}

// ## Tests

// A few of each kind, and then a missing attribute.
fn samples() -> List<Value?> {
  numbers: List<Value?> = [Value.number(-1), Value.number(0), Value.number(2)]
  texts: List<Value?> = [Value.text([]), Value.text([:a]), Value.text([:upper_a, :b])]
  numbers + texts + [Value.flag(false), Value.flag(true), none]
}

test "every operator agrees with the model, on every two kinds of value" {
  operator = each(Operator.all)
  for x in samples() {
    for y in samples() {
      offer = Offer { x, y, z: none }
      expect_agreement(:compare(:attribute(:x), operator, :attribute(:y)), offer)
      if y is some(value) {
        expect_agreement(:compare(:attribute(:x), operator, :value(value)), offer)
        expect_agreement(:compare(:value(value), operator, :attribute(:x)), offer)
      }
    }
  }
}

test "`in` agrees with the model, whatever the kinds and the order of its values" {
  values = samples().filter_map(sample => sample)
  for x in samples() {
    for first in values {
      for second in values {
        expect_agreement(:among(:x, [first, second]), Offer { x, y: none, z: none })
        expect_agreement(:not_among(:x, [first, second]), Offer { x, y: none, z: none })
      }
    }
  }
}

test "`and` and `or` agree with the model when a part has no answer" {
  for x in samples() {
    for y in samples() {
      expect_agreement(:both(:bare(:x), :bare(:y)), Offer { x, y, z: none })
      expect_agreement(:either(:bare(:x), :bare(:y)), Offer { x, y, z: none })
    }
  }
}

test "texts are compared as the model says" (word: Word, other: Word) {
  offer = Offer { x: Value.text(word), y: none, z: none }
  for operator in Operator.all {
    expect_agreement(:compare(:attribute(:x), operator, :value(:text(other))), offer)
  }
}

test "a pattern agrees with the model on every kind of value" (pattern: Word) {
  for x in samples() {
    condition = Condition.compare(:attribute(:x), :like, :value(:text(pattern)))
    expect_agreement(condition, Offer { x, y: none, z: none })
  }
}

// A long text seldom matches a drawn pattern, so this pattern is made from its text.
type Blot = keep | underscore | percent | insert_percent | replace(Letter)
type Blotted = List<(Letter, Blot)> where it.size <= 8

test "long patterns that match, or nearly do, agree with the model" (blotted: Blotted) {
  var word = List<Letter>(), middle = List<Letter>()
  for (letter, blot) in blotted {
    word.push(letter)
    match blot {
      :keep => middle.push(letter)
      :underscore => middle.push(:underscore)
      :percent => middle.push(:percent)
      :insert_percent => middle += [:percent, letter]
      :replace(other) => middle.push(other)
    }
  }

  for (start, end) in [(0, 0), (0, 1), (1, 0), (1, 1)] {
    pattern = List.filled(start, Letter.percent) + middle + List.filled(end, Letter.percent)
    parsed = query.parse("where x like \"{spelled(pattern)}\"")
    for text in [word, word + [:accent], word.reversed() + word] {
      offer = descriptor.parse("\{\"x\":\"{spelled(text)}\"}")
      expect parsed.matches(offer) == is_like(text, pattern)
    }
  }
}

test "drawn queries agree with the model" (spans: Spans, condition: Condition, offers: [Offer; 4]) {
  ranges = spans.map(span => "{span.name.name}={number_text(span.low)}..{number_text(span.high)}")
  text = "{ranges.join(" ")} where {condition.written()}"
  if text.size > 1024 or spans.any(span => span.low > span.high) or lacks_quotes(condition) {
    expect query.parse(text) fails query.BadQuery { .. }
    return
  }

  for offer in offers {
    is_in_ranges = spans.all(span => {
      offer.get(span.name) is some(:number(halves)) and span.low <= halves <= span.high
    })

    expect matches(text, offer) == (is_in_ranges and offer.answer(condition) == :yes)
    expect_agreement(condition, offer)
  }
}

expect matches(`where x in ("a", true, 1)`, Offer { x: Value.number(2), y: none, z: none })

test "the most deeply nested condition still has an answer" {
  offer = Offer { x: Value.number(2), y: none, z: none }
  expect matches("where " + "not ".repeat(100) + `x in ("a", 1)`, offer)
  expect matches("where " + "not ".repeat(99) + `x not in ("a", 1)`, offer)
  expect matches("where " + "not ".repeat(100) + `x like "%a_"`, Offer {
    ..offer,
    x: Value.text([:a, :b]),
  })

  expect matches("where " + "y or x=1 and(".repeat(71) + `x in ("a", 1)` + ")".repeat(71), offer)
}
