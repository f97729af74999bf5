// These tests run the real main on a simulated network and clock.
import server/scenarios { checkpoint, close, send_sigterm, wait, write_bytes }

with scenarios

fn with_server(scenario: fn()) {
  scenarios.run(main, settings: ["--listen", "127.0.0.1:8090"], scenario)
}

// Sends text on the named connection, which stays open, and returns what arrives within a second.
fn send(connection: Str, text: Str) -> Text {
  write_bytes(connection, text, 1s).bytes().utf8_lossy()
}

// Sends one line, and returns the lines that come back.
fn ask(connection: Str, line: Str) -> List<Text> {
  send(connection, "{line}\n").lines().map(reply => copy reply)
}

// Asks for a listing, and leaves out the addresses.
fn listing() -> List<Text> {
  ask("operator", "list").map(line => {
    var words = line.words().list()
    if words.size > 2 { _ = words.remove(2) }
    words.join(" ")
  })
}

test "a registration is listed for as long as its connection is open" {
  with_server(() => {
    expect listing() == ["end"]
    _ = ask("a", `register {"n":1}`)
    _ = ask("b", `register {"n":2}`)
    _ = ask("a", `register {"n":3}`)
    _ = ask("c", `register {"n":4}`)
    close("b")
    wait(48h)
    expect listing()
      == [`registration 1 {"n":1}`, `registration 3 {"n":3}`, `registration 4 {"n":4}`, "end"]

    _ = ask("a", "nonsense")
    expect listing() == [`registration 4 {"n":4}`, "end"]
  })
}

test "a listing that's larger than the buffers arrives whole, before the next reply" {
  with_server(() => {
    padding = "x".repeat(4000)
    for _ in 0..100 { _ = ask("a", "register \{\"padding\":\"{padding}\"}") }

    lines = ask("operator", "list\nregister \{}")
    expect lines.size == 102 and lines[100..] == ["end", "registered 101"]
    for i, line in lines[..100] { expect line.starts_with("registration {i + 1} ") }
  })
}

test "each registration gets a number of its own" {
  with_server(() => {
    expect ask("a", `register {"codec":"h264"}`) == ["registered 1"]
    close("a")
    expect send("b", "register \{}\r\nregister \{}\nregis") == "registered 2\nregistered 3\n"
    expect ask("b", "ter \{}") == ["registered 4"]
  })
}

test "a bad descriptor is refused, and the connection stays open" {
  with_server(() => {
    expect ask("a", "register []") == ["error bad_descriptor it isn't an object"]
    expect ask("a", "register \{}") == ["registered 1"]
  })
}

test "a line that isn't a command ends the connection, and nothing after it is run" {
  with_server(() => {
    lines: List<List<u8>> = [copy "POST / HTTP/1.1".bytes, [], [255, 0]]
    line = lines[each(0..3)]
    reply = write_bytes("a", concat([line, "\nregister \{}\n"]), 1s)
    expect reply.bytes().starts_with("error bad_command ") and reply.is_closed()
    expect ask("b", "register \{}") == ["registered 1"]
  })
}

test "a line may have 4096 bytes and no more" {
  with_server(() => {
    expect send("a", "register \{}".pad_end(4096) + "\r\n") == "registered 1\n"
    reply = write_bytes("a", "register \{}".pad_end(4097), 1s)
    expect reply.bytes() == "error too_long a line is at most 4096 bytes\n" and reply.is_closed()
  })
}

test "a connection may have 256 registrations" {
  with_server(() => {
    expect send("a", "register \{}\n".repeat(256)).ends_with("registered 256\n")
    expect ask("a", "register \{}") == ["error full this connection has too many registrations"]
    expect ask("b", "register \{}") == ["registered 257"]
  })
}

test "a shutdown closes each connection and exits cleanly" {
  with_server(() => {
    expect ask("a", "register \{}") == ["registered 1"]
    since = checkpoint()
    send_sigterm()
    expect since.exit_codes() == [0]
    expect write_bytes("a", "", 1s).is_closed()
  })
}
