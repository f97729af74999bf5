fn input_of(text: Str) -> Input { Input { bytes: copy text.bytes } }

test "a line stays until it's removed, and comes without its ending" {
  var input = input_of("one\r\n\ntwo")
  for expected in ["one", ""] {
    for _ in 0..2 { expect input.peek() is :line(line) and line == expected }

    input.remove_line()
  }

  expect input.peek() is :incomplete and not input.has_line()
  input.add("\n")
  expect input.peek() is :line(line) and line == "two"
}

test "an input that ends partway through a line is cut off" {
  var whole = input_of(""), partial = input_of("list")
  whole.end()
  partial.end()
  expect whole.peek() is :ended and partial.peek() is :cut_off
}

test "a line is too long as soon as it's over the limit, whether or not it has ended" {
  ending = each("", "\r", "\n", "\r\n")
  expect input_of("x".repeat(4096) + ending).peek() is not :too_long
  expect input_of("x".repeat(4097) + ending).peek() is :too_long
}
