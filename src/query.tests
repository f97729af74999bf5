import sim

fn matches(query: Str, offer: Str) -> Bool { parse(query).matches(descriptor.parse(offer)) }

fn is_in_range(value: Str, ends: Str) -> Bool { matches("n={ends}", "\{\"n\":{value}}") }

test "a range includes both of its ends, however they're written" {
  expect is_in_range(each("720", "720.0", "7.2e2", "1080", "108000e-2", "900.5"), "720..1080")
  expect is_in_range(each("0", "-0", "0.0e9"), "0..0")
  expect is_in_range("-1.5", "-1.5..-1")
}

test "a number just outside a range isn't rounded into it" {
  expect not is_in_range(each("719.99999999999999999999", "1080.00000000000000000001"), "720..1080")
  expect not is_in_range("9007199254740993", "0..9007199254740992")
  expect not is_in_range(each("1e-999", "-1e-999", "1e999"), "0..0")
}

test "a whole number in a condition is compared exactly" {
  number =
    each("0", "-5", "1000", "9007199254740993", "9223372036854775807", "-9223372036854775808")
  offer = "\{\"n\":{number}.0,\"m\":{number}.00000000000000000001}"
  expect matches("where n = {number} and {number} = n and n in (7, {number})", offer)
  expect matches("where m != {number} and m not in (7, {number})", offer)
}

test "only a number is in a range" {
  expect not is_in_range(each(`"1"`, "true"), "0..2")
  expect not matches("n=0..2", `{"m":1}`)
}

type Digits = Int where -120 <= it <= 120
type Exponent = Int where -2 <= it <= 2
data Scaled { digits: Digits, exponent: Exponent }

fn Scaled.written(self) -> Text { "{@digits}e{@exponent}" }

fn Scaled.hundredths(self) -> Int { @digits * 10.pow(@exponent + 2) }

test "ranges agree with whole-number arithmetic" (low: Scaled, other: Scaled, high: Scaled) {
  ends = "{low.written()}..{high.written()}"
  if low.hundredths() > high.hundredths() {
    expect parse("n={ends}") fails BadQuery { .. }
    return
  }

  for value in [low, other, high] {
    is_between = low.hundredths() <= value.hundredths() <= high.hundredths()
    expect is_in_range(value.written(), ends) == is_between
  }
}

const camera = `{"codec":"h264","width":1920,"fps":29.97,"hdr":false,"region":"eu"}`

test "a descriptor matches if it meets every range and the condition" {
  query = each(
    "",
    "width=1280..1920  fps=29.97..60",
    `width=1920..1920 where codec = "h264" and region in ("eu", "us")`,
    "where width >= 1920 and fps = 29.970 and not hdr",
    `where codec starts_with "H2"`,
    `where zone = null and zone != "a" and not retired`,
    "where codec > 3 or width = 1920",
    `where "eu" like region and codec like "h%" and codec > region`,
  )
  expect matches(query, camera)
}

test "a descriptor that misses one part doesn't match" {
  query = each(
    "width=1280..1920 fps=30..60",
    `width=0..1 where codec = "h264"`,
    `width=0..9999 where codec = "H264"`,
    `where zone = "a"`,
    "where zone < 5",
    "where codec = 3",
    "where codec != 3",
  )
  expect not matches(query, camera)
}

test "a query that's malformed, or that no descriptor could answer, is refused" {
  query = each(
    "width",
    "width=1",
    "width=1..",
    "=1..2",
    "n=2..1",
    "n=0...5",
    "n=a..b",
    "n=0..1e1000",
    `codec = "h264"`,
    "where",
    "where a =",
    "where a = $b",
    "where a.b = 1",
    "where a.any()",
    "where not (b or a > 2026-01-01)",
    "where a in (1, 2026-01-01)",
    "where `a b` = null",
    "where a = '\r'",
    "where c or (c and a not like b)",
    "where a = `b`",
  )
  expect parse(query) fails BadQuery { .. }
}

expect matches("where true".pad_end(1024), camera)
expect parse("where true".pad_end(1025)) fails BadQuery { .. }

test "any condition is either read, or refused in one line" (text: Text) {
  query = parse("where {text}") catch e {
    expect not e.reason.contains("\n")
    return
  }

  _ = query.matches(descriptor.parse(camera))
}

// Half of each query is one name, which would take most of its memory if each part had a copy.
test "a query takes memory in proportion to its text" {
  (start, part, end) = each(
    (`in (1`, ",1", ")"),
    (`in (""`, ",1", ")"),
    (`not in (true`, `,"",1`, ")"),
    (`like "`, "%a", `"`),
  )

  text = "where {"n".repeat(500)} {start}{part.repeat(500 / part.size)}{end}"
  var kept = [parse(text)].map(query => query)
  expect sim.bytes_allocated(() => kept.push(kept[0])) <= 25 * text.size
}
