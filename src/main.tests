// These tests run the real main on a simulated network and clock.
import net
import sockets
import tasks
import server/scenarios { checkpoint, close, host, partition, send_sigterm, wait, write_bytes }

with scenarios

fn with_server(scenario: fn()) {
  scenarios.run(main, settings: ["--listen", "127.0.0.1:8090"], scenario)
}

// Sends text on the named connection, which stays open, and returns what arrives within a second.
fn send(connection: Str, text: Str) -> Text {
  write_bytes(connection, text, 1s).bytes().utf8_lossy()
}

// Sends one line, and returns the lines that come back.
fn ask(connection: Str, line: Str) -> List<Text> {
  send(connection, "{line}\n").lines().map(reply => copy reply)
}

fn receive(connection: Str) -> List<Text> { send(connection, "").lines().map(line => copy line) }

// Asks for a listing, and leaves out the addresses.
fn listing() -> List<Text> {
  ask("operator", "list").map(line => {
    var words = line.words().list()
    if words.size > 2 { _ = words.remove(2) }
    words.join(" ")
  })
}

test "a watcher is told once as each matching service comes and goes" {
  with_server(() => {
    expect ask("client", `watch width=1280..1920 where codec = "h264"`)
      == ["watching 1", "synced 1"]
    _ = ask("narrow", `register {"codec":"h264","width":1279}`)
    _ = ask("other", `register {"codec":"av1","width":1920}`)
    _ = ask("match", `register {"codec":"h264","width":1920}`)
    expect receive("client") == [`appeared 1 3 {"codec":"h264","width":1920}`]

    close("narrow")
    close("other")
    wait(48h)
    expect receive("client") == []

    _ = send("match", "register \{\"codec\":\"h264\",\"width\":1280}")  // It crashes mid-line.
    close("match")
    expect receive("client") == ["disappeared 1 3"]
    expect receive("client") == []
  })
}

test "a late query reports the services that are still there, once" {
  with_server(() => {
    for name in ["a", "b", "c"] { _ = ask(name, "register \{}") }

    close("a")
    expect ask("client", "watch")
      == ["watching 1", "appeared 1 2 \{}", "appeared 1 3 \{}", "synced 1"]
    close("b")
    expect receive("client") == ["disappeared 1 2"]
  })
}

test "one connection can register and hold several queries" {
  with_server(() => {
    _ = ask("a", "watch n=1..2\nwatch n=2..3")
    expect ask("a", `register {"n":2}`)
      == ["registered 1", `appeared 1 1 {"n":2}`, `appeared 2 1 {"n":2}`]
    expect ask("a", "watch n=3..2") == ["error bad_query the low end of n is above its high end"]
    expect listing() == [`registration 1 {"n":2}`, "watcher 1 n=1..2", "watcher 2 n=2..3", "end"]

    close("a")
    expect listing() == ["end"]
  })
}

test "watchers that open while services come and go are each told once" {
  with_server(() => {
    told = simulate(only: [], () => tasks.map_index(6, i => {
      if i % 3 == 0 { return ask("client-{i}", "watch") }

      // Two services stay, and two are disconnected just after they register.
      _ = ask(
        "client-{i}",
        if i % 3 == 1 { `register {"stays":true}` } else { "register \{}\nbye" },
      )
      []
    }))

    for i in [0, 3] {
      var seen = Set<Text>(), present = Map<Text, Text>()
      for line in told[i] + receive("client-{i}") {
        match line.words().list() {
          ["appeared", _, number, json] => {
            expect seen.add(number)
            present[number] = json
          }
          ["disappeared", _, number] => expect present.swap_remove(number) == "\{}"
          else => expect line.starts_with("watching ") or line.starts_with("synced ")
        }
      }

      expect present.values() == [`{"stays":true}`, `{"stays":true}`]
    }
  })
}

// Registers 400 KB, which is more than the buffers on the way to a client hold.
fn register_bulk(connection: Str) {
  padding = "x".repeat(4000)
  for _ in 0..100 { _ = ask(connection, "register \{\"padding\":\"{padding}\"}") }
}

test "a watcher that pauses holds up nobody, and misses nothing" {
  with_server(() => {
    _ = ask("slow", "watch")
    _ = ask("quick", "watch n=1..1")
    register_bulk("bulk")
    _ = ask("brief", `register {"n":1}`)
    close("brief")
    expect receive("quick") == [`appeared 2 101 {"n":1}`, "disappeared 2 101"]

    lines = receive("slow")
    expect lines[100..] == [`appeared 1 101 {"n":1}`, "disappeared 1 101"]
    for i, line in lines[..100] { expect line.starts_with("appeared 1 {i + 1} ") }
  })
}

test "a watcher hears at once of a registration whose reply finds its socket full" {
  with_server(() => {
    _ = ask("client", "watch n=1..1")
    padding = "x".repeat(4000)
    for _ in 0..10 { _ = ask("bulk", "register \{\"padding\":\"{padding}\"}") }

    // It reads nothing, so one of these listings is the last that fits.
    service = net.connect("127.0.0.1", 8090)
    service.add("list\nregister \{\"n\":1}\n".repeat(10))
    wait(1s)
    told = receive("client")
    registered = listing().count(line => line.ends_with(`{"n":1}`))
    expect 0 < registered < 10 and told.size == registered
    Net.close(service)
  })
}

test "a client that stops reading is dropped after a minute, along with its registration" {
  with_server(() => {
    _ = ask("stuck", `register {"n":1}` + "\nwatch")
    _ = ask("client", "watch n=1..1")
    register_bulk("bulk")
    wait(30s)
    expect receive("client") == []
    wait(30s)
    expect receive("client") == ["disappeared 2 1"]
  })
}

test "a client that crashes while it's behind is dropped at once" {
  with_server(() => {
    _ = ask("stuck", `register {"n":1}` + "\nwatch")
    _ = ask("client", "watch n=1..1")
    register_bulk("bulk")
    close("stuck")
    expect receive("client") == ["disappeared 2 1"]
  })
}

test "a service that half-closes and doesn't read is dropped after a second" {
  with_server(() => {
    _ = ask("client", "watch n=1..1")
    register_bulk("bulk")
    service = net.connect("127.0.0.1", 8090)
    service.add(`register {"n":1}` + "\nlist\n")
    wait(5s)
    expect receive("client") == [`appeared 1 101 {"n":1}`]

    Net.shutdown(service)
    expect write_bytes("client", "", 900ms).bytes().is_empty()
    expect write_bytes("client", "", 200ms).bytes() == "disappeared 1 101\n"

    var read = List<u8>()
    while service.next() is some(bytes) { read.extend(bytes) }

    expect read.ends_with("}\nerror too_slow a service has 1s to finish once it stops sending\n")
  })
}

// The simulated network ignores these options, so slow/vanish.py shows what they do.
test "each connection is set to give up on a silent machine after 100 s" {
  with_server(() => {
    _ = ask("first", "list")
    earlier = Sockets.set_option.calls.size
    _ = ask("second", "list")
    expect Sockets.set_option.calls[earlier..].any(call => {
      call.args.what == :user_timeout and call.args.value == :time(100s) and call.result == :done
    })
  })
}

test "a service that's cut off stays until the network gives up on it, and then disappears" {
  with_server(() => {
    _ = ask("client", "watch")
    service = host("far").run_function(() => net.connect("10.0.0.1", 8090))
    service.add("register \{}\n")
    expect receive("client") == ["appeared 1 1 \{}"]

    partition([host("far")])
    wait(90s)
    expect receive("client") == []
    wait(15m)  // The simulated network always takes this long.
    expect receive("client") == ["disappeared 1 1"]
    Net.close(service)
  })
}

test "a registration is listed for as long as its connection is open" {
  with_server(() => {
    expect listing() == ["end"]
    _ = ask("a", `register {"n":1}`)
    _ = ask("b", `register {"n":2}`)
    _ = ask("a", `register {"n":3}`)
    _ = ask("c", `register {"n":4}`)
    close("b")
    wait(48h)
    expect listing()
      == [`registration 1 {"n":1}`, `registration 3 {"n":3}`, `registration 4 {"n":4}`, "end"]

    _ = ask("a", "nonsense")
    expect listing() == [`registration 4 {"n":4}`, "end"]
  })
}

test "a listing that's larger than the buffers arrives whole, before the next reply" {
  with_server(() => {
    register_bulk("a")
    lines = ask("operator", "list\nregister \{}")
    expect lines.size == 102 and lines[100..] == ["end", "registered 101"]
    for i, line in lines[..100] { expect line.starts_with("registration {i + 1} ") }
  })
}

test "a descriptor can't pass for other lines, or reach a terminal as a command" {
  with_server(() => {
    _ = ask("client", "watch")
    offer = `{"a":"\u2028disappeared 1 7\u0085\u009b2J"}`
    _ = ask("service", "register {offer}")
    expect receive("client") == ["appeared 1 1 {offer}"]
    expect ask("operator", "list")[0].ends_with(offer)
  })
}

test "each registration gets a number of its own" {
  with_server(() => {
    expect ask("a", `register {"codec":"h264"}`) == ["registered 1"]
    close("a")
    expect send("b", "register \{}\r\nregister \{}\nregis") == "registered 2\nregistered 3\n"
    expect ask("b", "ter \{}") == ["registered 4"]
  })
}

test "a bad descriptor is refused, and the connection stays open" {
  with_server(() => {
    expect ask("a", "register []") == ["error bad_descriptor it isn't an object"]
    expect ask("a", "register \{}") == ["registered 1"]
  })
}

test "a line that isn't a command ends the connection, and nothing after it is run" {
  with_server(() => {
    lines: List<List<u8>> = [copy "POST / HTTP/1.1".bytes, [], [255, 0]]
    line = lines[each(0..3)]
    reply = write_bytes("a", concat([line, "\nregister \{}\n"]), 1s)
    expect reply.bytes().starts_with("error bad_command ") and reply.is_closed()
    expect ask("b", "register \{}") == ["registered 1"]
  })
}

test "a line may have 4096 bytes and no more" {
  with_server(() => {
    expect send("a", "register \{}".pad_end(4096) + "\r\n") == "registered 1\n"
    reply = write_bytes("a", "register \{}".pad_end(4097), 1s)
    expect reply.bytes() == "error too_long a line is at most 4096 bytes\n" and reply.is_closed()
  })
}

test "a connection may have 256 registrations" {
  with_server(() => {
    expect send("a", "register \{}\n".repeat(256)).ends_with("registered 256\n")
    expect ask("a", "register \{}") == ["error full this connection has too many registrations"]
    expect ask("b", "register \{}") == ["registered 257"]
  })
}

test "a shutdown closes each connection and exits cleanly" {
  with_server(() => {
    expect ask("a", "register \{}") == ["registered 1"]
    since = checkpoint()
    send_sigterm()
    expect since.exit_codes() == [0]
    expect write_bytes("a", "", 1s).is_closed()
  })
}
