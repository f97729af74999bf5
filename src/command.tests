test "only a register or an update with something after it may make a change" {
  for line in ["register \{}", "update 1 \{}", "register ", "update x"] {
    expect Command(line).may_make_change()
  }

  for line in [
    "register",
    "update",
    "registers \{}",
    " update 1",
    "watch x",
    "rewatch 1",
    "list ",
  ] {
    expect not Command(line).may_make_change()
  }
}

test "a line that isn't UTF-8 is refused for that, wherever the fault is" {
  var registry = Registry.new(), output = Output.new()
  line = concat([each("", "list", "register ", "unknown "), [255]])
  expect Command(line).run(registry.connect("here"), edit registry, edit output) fails BadCommand {
    reason: "a line has to be UTF-8",
  }
}
