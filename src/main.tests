// These tests run the real main on a simulated network and clock.
import net
import sockets
import tasks
import server/scenarios { checkpoint, close, host, partition, send_sigterm, wait, write_bytes }

with scenarios

// ## Helpers

fn with_server(scenario: fn()) {
  scenarios.run(main, settings: ["--listen", "127.0.0.1:8090"], scenario)
}

// Sends text on the named connection, which stays open, and returns what arrives within a second.
fn send(connection: Str, text: Str) -> Text {
  write_bytes(connection, text, 1s).bytes().utf8_lossy()
}

// Sends one line, and returns the lines that come back.
fn ask(connection: Str, line: Str) -> List<Text> {
  send(connection, "{line}\n").lines().map(reply => copy reply)
}

fn receive(connection: Str) -> List<Text> { send(connection, "").lines().map(line => copy line) }

// Asks for a listing, and leaves out the addresses.
fn listing(connection: Str = "operator") -> List<Text> {
  ask(connection, "list").map(line => {
    var words = line.words().list()
    if words.size > 2 { _ = words.remove(2) }
    words.join(" ")
  })
}

// Sends an update that has to be accepted.
fn update(connection: Str, number: Int, changes: Str) {
  expect ask(connection, "update {number} {changes}") == ["updated {number}"]
}

fn expect_refusal(connection: Str, line: Str, code: Str) {
  replies = ask(connection, line)
  expect replies.size == 1 and replies[0].starts_with("error {code} ")
}

fn letters(count: Size) -> Text { "\"{"x".repeat(count)}\"" }

// Registers 400 KB, which is more than the buffers on the way to a client hold.
fn register_bulk(connection: Str) {
  padding = "x".repeat(4000)
  for _ in 0..100 { _ = ask(connection, "register \{\"padding\":\"{padding}\"}") }
}

// Follows a watcher's notices as README.md says to, and returns the services that it ends up with.
fn usable_services(lines: [Text]) -> Map<Text, Text> {
  var seen = Set<Text>(), gone = Set<Text>(), usable = Map<Text, Text>()
  for line in lines {
    words = line.words().list()
    [kind, _, number, ..] = words else continue
    expect seen.add(number) == (kind == "appeared") and not gone.has(number)
    expect kind == "disappeared" or usable.has(number) == (kind == "changed" or kind == "suspended")
    if kind == "disappeared" { gone.add(number) }
    if words.get(3) is some(json) { usable[number] = json } else { usable.swap_remove(number) }
  }

  usable
}

// ## Lines

test "a line that isn't a command ends the connection, and nothing after it is run" {
  with_server(() => {
    lines: List<List<u8>> = [copy "POST / HTTP/1.1".bytes, [], [255, 0]]
    line = lines[each(0..3)]
    reply = write_bytes("a", concat([line, "\nregister \{}\n"]), 1s)
    expect reply.bytes().starts_with("error bad_command ") and reply.is_closed()
    expect ask("b", "register \{}") == ["registered 1"]
  })
}

test "the refusal of an unknown command names each of them" {
  with_server(() => {
    expect ask("a", "updates")
      == ["error bad_command expected register, update, watch, rewatch or list"]
  })
}

test "a line may have 4096 bytes and no more" {
  with_server(() => {
    expect send("a", "register \{}".pad_end(4096) + "\r\n") == "registered 1\n"
    reply = write_bytes("a", "register \{}".pad_end(4097), 1s)
    expect reply.bytes() == "error too_long a line is at most 4096 bytes\n" and reply.is_closed()
  })
}

// ## Registering and listing

test "each registration gets a number of its own" {
  with_server(() => {
    expect ask("a", `register {"codec":"h264"}`) == ["registered 1"]
    close("a")
    expect send("b", "register \{}\r\nregister \{}\nregis") == "registered 2\nregistered 3\n"
    expect ask("b", "ter \{}") == ["registered 4"]
  })
}

test "a bad descriptor is refused, and the connection stays open" {
  with_server(() => {
    expect ask("a", "register []") == ["error bad_descriptor it isn't an object"]
    expect ask("a", "register \{}") == ["registered 1"]
  })
}

test "a connection may have 256 registrations" {
  with_server(() => {
    expect send("a", "register \{}\n".repeat(256)).ends_with("registered 256\n")
    expect ask("a", "register \{}") == ["error full this connection has too many registrations"]
    expect ask("b", "register \{}") == ["registered 257"]
  })
}

test "a descriptor can't pass for other lines, or reach a terminal as a command" {
  with_server(() => {
    _ = ask("client", "watch")
    offer = `{"a":"\u2028disappeared 1 7\u0085\u009b2J"}`
    _ = ask("service", "register {offer}")
    expect receive("client") == ["appeared 1 1 {offer}"]
    expect ask("operator", "list")[0].ends_with(offer)
  })
}

test "a registration is listed for as long as its connection is open" {
  with_server(() => {
    expect listing() == ["end"]
    _ = ask("a", `register {"n":1}`)
    _ = ask("b", `register {"n":2}`)
    _ = ask("a", `register {"n":3}`)
    _ = ask("c", `register {"n":4}`)
    close("b")
    wait(48h)
    expect listing()
      == [`registration 1 {"n":1}`, `registration 3 {"n":3}`, `registration 4 {"n":4}`, "end"]

    _ = ask("a", "nonsense")
    expect listing() == [`registration 4 {"n":4}`, "end"]
  })
}

test "a listing that's larger than the buffers arrives whole, before the next reply" {
  with_server(() => {
    register_bulk("a")
    lines = ask("operator", "list\nregister \{}")
    expect lines.size == 102 and lines[100..] == ["end", "registered 101"]
    for i, line in lines[..100] { expect line.starts_with("registration {i + 1} ") }
  })
}

// ## Watching

test "a watcher is told once as each matching service comes and goes" {
  with_server(() => {
    expect ask("client", `watch width=1280..1920 where codec = "h264"`)
      == ["watching 1", "synced 1"]
    _ = ask("narrow", `register {"codec":"h264","width":1279}`)
    _ = ask("other", `register {"codec":"av1","width":1920}`)
    _ = ask("match", `register {"codec":"h264","width":1920}`)
    expect receive("client") == [`appeared 1 3 {"codec":"h264","width":1920}`]

    close("narrow")
    close("other")
    wait(48h)
    expect receive("client") == []

    _ = send("match", "register \{\"codec\":\"h264\",\"width\":1280}")  // It crashes mid-line.
    close("match")
    expect receive("client") == ["disappeared 1 3"]
    expect receive("client") == []
  })
}

test "a late query reports the services that are still there, once" {
  with_server(() => {
    for name in ["a", "b", "c"] { _ = ask(name, "register \{}") }

    close("a")
    expect ask("client", "watch")
      == ["watching 1", "appeared 1 2 \{}", "appeared 1 3 \{}", "synced 1"]
    close("b")
    expect receive("client") == ["disappeared 1 2"]
  })
}

test "one connection can register and hold several queries" {
  with_server(() => {
    _ = ask("a", "watch n=1..2\nwatch n=2..3")
    expect ask("a", `register {"n":2}`)
      == ["registered 1", `appeared 1 1 {"n":2}`, `appeared 2 1 {"n":2}`]
    expect ask("a", "watch n=3..2") == ["error bad_query the low end of n is above its high end"]
    expect listing() == [`registration 1 {"n":2}`, "watcher 1 n=1..2", "watcher 2 n=2..3", "end"]

    close("a")
    expect listing() == ["end"]
  })
}

test "a text without its quotes is refused, and two attributes can still be put in order" {
  with_server(() => {
    _ = ask("p", `register {"region":"eu","slots":2}` + "\n" + `register {"region":"us","slots":3}`)
    _ = ask("a", `watch where region = "us"`)
    for (connection, line) in [
      ("d", "watch where region = eu"),
      ("d", "watch where region != eu"),
      ("d", "watch where slots > 0 and not (region contains eu)"),
      ("d", "watch where region starts_with e"),
      ("d", "watch where region like eu"),
      ("a", "rewatch 1 where region = eu"),
    ] {
      expect ask(connection, line)
        == ["error bad_query a text needs quotes, and only <, <=, > and >= compare two attributes"]
    }

    expect listing("d")[2..] == [`watcher 1 where region = "us"`, "end"]

    updated = `{"region":"us","slots":3,"used":1}`
    expect ask("d", "watch where used < slots") == ["watching 2", "synced 2"]
    update("p", 2, `{"used":1}`)
    expect receive("a") == ["changed 1 2 {updated}"] and receive("d") == ["appeared 2 2 {updated}"]
    expect ask("d", `watch where "us" = region and gpu = null`)
      == ["watching 3", "appeared 3 2 {updated}", "synced 3"]
  })
}

test "watchers that open while services come and go are each told once" {
  with_server(() => {
    told = simulate(only: [], () => tasks.map_index(6, i => {
      if i % 3 == 0 { return ask("client-{i}", "watch") }

      // Two services stay, and two are disconnected just after they register.
      _ = ask(
        "client-{i}",
        if i % 3 == 1 { `register {"stays":true}` } else { "register \{}\nbye" },
      )
      []
    }))

    for i in [0, 3] {
      lines = told[i] + receive("client-{i}")
      expect usable_services(lines).values() == [`{"stays":true}`, `{"stays":true}`]

      // Besides those two appearances, it only hears of the two that come and go.
      expect lines.count(line => line.ends_with(`{"stays":true}`)) == 2
      for line in lines {
        match line.words().list() {
          ["appeared", _, _, json] => expect json == `{"stays":true}` or json == `{}`
          words => expect words[0] is "watching" | "synced" | "disappeared"
        }
      }
    }
  })
}

// ## Updating

test "services change their attributes, and each watcher is told by what it matched" {
  with_server(() => {
    expect ask("s", `register {"codec":"h264","slots":2,"region":"eu"}`) == ["registered 1"]
    expect ask("a", "watch slots=1..8")
      == ["watching 1", `appeared 1 1 {"codec":"h264","slots":2,"region":"eu"}`, "synced 1"]
    update("s", 1, `{"gpu":true,"slots":1,"region":null}`)
    expect receive("a") == [`changed 1 1 {"codec":"h264","slots":1,"gpu":true}`]

    // Nobody hears of an update that alters nothing, or of one to a suspended service.
    update("s", 1, `{}`)
    update("s", 1, `{"slots":1,"zone":null}`)
    expect receive("a") == []
    update("s", 1, `{"slots":0}`)
    expect receive("a") == ["suspended 1 1"]
    update("s", 1, `{"codec":"av1"}`)
    expect receive("a") == []
    update("s", 1, `{"slots":8}`)
    expect receive("a") == [`resumed 1 1 {"codec":"av1","slots":8,"gpu":true}`]
    update("s", 1, `{"slots":8.0}`)
    expect receive("a") == [`changed 1 1 {"codec":"av1","slots":8.0,"gpu":true}`]

    // What matched before a query opened counts for nothing.
    update("s", 1, `{"slots":9}`)
    expect receive("a") == ["suspended 1 1"]
    expect ask("b", "watch slots=1..8") == ["watching 2", "synced 2"]
    update("s", 1, `{"slots":3}`)
    expect receive("a") == [`resumed 1 1 {"codec":"av1","slots":3,"gpu":true}`]
    expect receive("b") == [`appeared 2 1 {"codec":"av1","slots":3,"gpu":true}`]

    // A refusal changes nothing.
    expect ask("t", `register {"slots":0}`) == ["registered 2"]
    for line in [`update 1 {"slots":0}`, `update 99 {}`, `update 02 {}`, "update x nonsense"] {
      expect_refusal("t", line, "not_yours")
    }

    for line in [`update 1 {"slots":4,"tags":[1]}`, `update 1 {"9x":null}`, "update 1"] {
      expect_refusal("s", line, "bad_descriptor")
    }

    expect listing("s") == [
      `registration 1 {"codec":"av1","slots":3,"gpu":true}`,
      `registration 2 {"slots":0}`,
      "watcher 1 slots=1..8",
      "watcher 2 slots=1..8",
      "end",
    ]

    // The limits are on the result.
    update("t", 2, "\{{List.filled_by(63, i => "\"a{i + 1}\":1").join(",")}}")
    expect_refusal("t", `update 2 {"a64":1}`, "bad_descriptor")
    update("t", 2, `{"a64":1,"a1":null}`)
    expect ask("t", "register \{\"t\":{letters(4000)}}") == ["registered 3"]
    expect_refusal("t", "update 3 \{\"u\":{letters(82)}}", "bad_descriptor")
    update("t", 3, "\{\"u\":{letters(81)}}")

    // An update's changes take effect together, and a suspended service still disappears.
    expect ask("b", `watch where slots = 0 and codec = "av1"`) == ["watching 3", "synced 3"]
    update("s", 1, `{"slots":0,"codec":"vp9"}`)
    expect receive("a") == ["suspended 1 1"] and receive("b") == ["suspended 2 1"]
    close("s")
    expect receive("a") == ["disappeared 1 1"] and receive("b") == ["disappeared 2 1"]
    close("t")
    expect receive("a") == [] and receive("b") == []
    close("b")

    // A watcher that's behind is told of every step. test/run.py has 5,000 pairs of them.
    expect ask("u", "register \{\"slots\":1,\"t\":{letters(3000)}}") == ["registered 4"]
    expect receive("a") == ["appeared 1 4 \{\"slots\":1,\"t\":{letters(3000)}}"]
    var expected = List<Text>()
    for n in 1..=150 {
      expect ask("u", "update 4 \{\"slots\":0}\nupdate 4 \{\"slots\":1,\"n\":{n}}")
        == ["updated 4", "updated 4"]
      expected += ["suspended 1 4", "resumed 1 4 \{\"slots\":1,\"t\":{letters(3000)},\"n\":{n}}"]
    }

    close("u")
    expect receive("a") == expected + ["disappeared 1 4"]
  })
}

test "an update names its registration just as this connection was given it" {
  with_server(() => {
    _ = ask("gone", "register \{}")
    close("gone")
    _ = ask("other", "register \{}")
    _ = ask("a", "register \{}\nregister \{}")
    for number in [
      "",
      "0",
      "1",
      "2",
      "5",
      "+3",
      "-3",
      "03",
      "3.0",
      "3e0",
      "3\{}",
      "18446744073709551619",
    ] {
      expect_refusal("a", "update {number} \{}", "not_yours")
    }

    expect_refusal("a", "update", "not_yours")
    expect_refusal("a", "update 2 nonsense", "not_yours")
    expect ask("a", "update 3  \{\"n\":1} \r") == ["updated 3"]
    expect listing() == [`registration 2 {}`, `registration 3 {"n":1}`, `registration 4 {}`, "end"]
  })
}

test "watchers that open while services update end up with just those that match" {
  with_server(() => {
    for i in 1..=3 { _ = ask("client-{i}", `register {"slots":0}`) }

    // One service ends up matching, one ends up suspended, and one is disconnected.
    told = simulate(only: [], () => tasks.map_index(5, i => {
      if i == 0 or i == 4 { return ask("client-{i}", "watch slots=1..8") }
      updates = [1, 0, 2, 3, 0, 9 - i % 2].map(slots => "update {i} \{\"slots\":{slots}}")
      _ = ask("client-{i}", updates.join("\n") + if i == 3 { "\nbye" } else { "" })
      []
    }))

    for i in [0, 4] {
      expect usable_services(told[i] + receive("client-{i}")).into_list() == [("1", `{"slots":8}`)]
    }
  })
}

// ## Replacing a query

test "clients replace their queries, and are told the differences" {
  with_server(() => {
    // Four registrations and two watchers have come and gone.
    expect ask("a", "watch slots=1..8") == ["watching 1", "synced 1"]
    _ = send("earlier", "register \{}\n".repeat(4) + "watch\nwatch\n")
    close("earlier")

    five = `{"region":"eu","slots":2}`
    six = `{"region":"us","slots":4}`
    seven = `{"region":"eu","slots":0}`
    expect ask("p", "register {five}\nregister {six}\nregister {seven}")
      == ["registered 5", "registered 6", "registered 7"]
    expect receive("a") == ["appeared 1 5 {five}", "appeared 1 6 {six}"]
    expect ask("c", `watch where region = "eu"`)
      == ["watching 4", "appeared 4 5 {five}", "appeared 4 7 {seven}", "synced 4"]
    expect ask("c", "rewatch 4 slots=1..8")
      == ["watching 4", "appeared 4 6 {six}", "suspended 4 7", "synced 4"]

    // Later changes are told by the new query.
    updated = `{"region":"us","slots":3}`
    eight = `{"region":"eu","slots":9}`
    update("p", 6, `{"slots":3}`)
    expect receive("a") == ["changed 1 6 {updated}"] and receive("c") == ["changed 4 6 {updated}"]
    expect ask("q", "register {eight}") == ["registered 8"]
    expect receive("a") == [] and receive("c") == []

    expect ask("c", "rewatch 4 slots=1..8") == ["watching 4", "synced 4"]
    expect ask("c", "rewatch 4 slots=1..9") == ["watching 4", "appeared 4 8 {eight}", "synced 4"]

    // A refusal changes nothing.
    for rest in [" 1 slots=1..9", " 99", " 04", " 5 slots=9..1", ""] {
      expect_refusal("c", "rewatch{rest}", "not_yours")
    }

    expect_refusal("c", "rewatch 4 slots=9..1", "bad_query")
    registrations: List<Text> = [
      "registration 5 {five}",
      "registration 6 {updated}",
      "registration 7 {seven}",
      "registration 8 {eight}",
    ]

    expect listing("c") == registrations + ["watcher 1 slots=1..8", "watcher 4 slots=1..9", "end"]

    // A query may be empty, and its watcher keeps its place.
    expect ask("a", "rewatch 1")
      == ["watching 1", "appeared 1 7 {seven}", "appeared 1 8 {eight}", "synced 1"]
    expect listing() == registrations + ["watcher 1", "watcher 4 slots=1..9", "end"]
    close("q")
    expect receive("a") == ["disappeared 1 8"] and receive("c") == ["disappeared 4 8"]

    // It uses no quota.
    expect send("c", "watch where gpu\n".repeat(255))
      == List.filled_by(255, i => "watching {i + 5}\nsynced {i + 5}\n").join("")
    expect_refusal("c", "watch where gpu", "full")
    expect ask("c", `rewatch 259 where region = "us"`)
      == ["watching 259", "appeared 259 6 {updated}", "synced 259"]
    close("c")

    // A watcher that's behind is told the earlier changes first. test/run.py has 5,000 of them.
    var expected = List<Text>()
    for n in 1..=150 {
      changes = "\"t\":{letters(3000)},\"n\":{n}"
      update("p", 5, "\{{changes}}")
      expected.push("changed 1 5 \{\"region\":\"eu\",\"slots\":2,{changes}}")
    }

    expect ask("a", `rewatch 1 where region = "us"`)
      == expected + ["watching 1", "suspended 1 5", "suspended 1 7", "synced 1"]
  })
}

test "a service that a watcher has heard of never appears again, whichever query brings it back" {
  with_server(() => {
    _ = ask("s", `register {"n":1}`)
    expect ask("a", "watch n=1..1") == ["watching 1", `appeared 1 1 {"n":1}`, "synced 1"]
    expect ask("a", "rewatch 1 n=2..2") == ["watching 1", "suspended 1 1", "synced 1"]
    expect ask("a", "rewatch 1 n=1..1") == ["watching 1", `resumed 1 1 {"n":1}`, "synced 1"]

    // An update and a new query each bring back what the other suspended.
    update("s", 1, `{"n":2}`)
    expect ask("a", "rewatch 1 n=2..2")
      == ["suspended 1 1", "watching 1", `resumed 1 1 {"n":2}`, "synced 1"]
    expect ask("a", "rewatch 1 n=3..3") == ["watching 1", "suspended 1 1", "synced 1"]
    update("s", 1, `{"n":3}`)
    expect receive("a") == [`resumed 1 1 {"n":3}`]

    expect ask("a", "rewatch 1 n=4..4") == ["watching 1", "suspended 1 1", "synced 1"]
    close("s")
    expect receive("a") == ["disappeared 1 1"]
  })
}

test "a rewatch names its watcher just as this connection was given it, and reads as a watch does" {
  with_server(() => {
    _ = ask("gone", "watch")
    close("gone")
    _ = ask("other", "watch")
    _ = ask("a", "watch")
    for number in ["0", "1", "2", "4", "+3", "-3", "03", "3.0", "3n=1..1", "18446744073709551619"] {
      expect_refusal("a", "rewatch {number} where", "not_yours")
    }

    longest = "where t = {letters(1012)}"
    for text in [
      "where",
      "n=1",
      "n=2..1",
      "where a.b",
      "where\u{1b}",
      "where t = {letters(1013)}",
    ] {
      expect_refusal("a", "rewatch 3 {text}", "bad_query")
      expect ask("a", "rewatch 3 {text}") == ask("a", "watch {text}")
    }

    expect listing() == ["watcher 2", "watcher 3", "end"]
    expect ask("a", "rewatch  3  {longest} \r") == ["watching 3", "synced 3"]
    expect listing() == ["watcher 2", "watcher 3 {longest}", "end"]
  })
}

test "watchers that change their queries while services update end up with the latest matches" {
  with_server(() => {
    for i in 1..=3 { _ = ask("client-{i}", `register {"slots":0}`) }

    for i in 4..=5 { _ = ask("client-{i}", "watch slots=1..8") }

    // One service ends up matching, one ends up suspended, and one is disconnected.
    told = simulate(only: [], () => tasks.map([1, 2, 3, 4, 5], i => {
      lines = if i <= 3 {
        [1, 0, 2, 3, 0, 9 - i % 2].map(slots => "update {i} \{\"slots\":{slots}}")
      } else {
        ["0..1", "2..3", "0..0", "1..8", "9..9"].map(ends => "rewatch {i - 3} slots={ends}")
      }

      ask("client-{i}", lines.join("\n") + if i == 3 { "\nbye" } else { "" })
    }))

    for i in 4..=5 {
      expect usable_services(told[i - 1] + receive("client-{i}")).into_list()
        == [("2", `{"slots":9}`)]
    }
  })
}

// ## Clients that are slow to read

test "a watcher that pauses holds up nobody, and misses nothing" {
  with_server(() => {
    _ = ask("slow", "watch")
    _ = ask("quick", "watch n=1..1")
    register_bulk("bulk")
    _ = ask("brief", `register {"n":1}`)
    close("brief")
    expect receive("quick") == [`appeared 2 101 {"n":1}`, "disappeared 2 101"]

    lines = receive("slow")
    expect lines[100..] == [`appeared 1 101 {"n":1}`, "disappeared 1 101"]
    for i, line in lines[..100] { expect line.starts_with("appeared 1 {i + 1} ") }
  })
}

test "a watcher hears at once of a registration whose reply finds its socket full" {
  with_server(() => {
    _ = ask("client", "watch n=1..1")
    padding = "x".repeat(4000)
    for _ in 0..10 { _ = ask("bulk", "register \{\"padding\":\"{padding}\"}") }

    // It reads nothing, so one of these listings is the last that fits.
    service = net.connect("127.0.0.1", 8090)
    service.add("list\nregister \{\"n\":1}\n".repeat(10))
    wait(1s)
    told = receive("client")
    registered = listing().count(line => line.ends_with(`{"n":1}`))
    expect 0 < registered < 10 and told.size == registered
    Net.close(service)
  })
}

test "a client that stops reading is dropped after a minute, along with its registration" {
  with_server(() => {
    _ = ask("stuck", `register {"n":1}` + "\nwatch")
    _ = ask("client", "watch n=1..1")
    register_bulk("bulk")
    wait(30s)
    expect receive("client") == []
    wait(30s)
    expect receive("client") == ["disappeared 2 1"]
  })
}

// ## How connections end

test "a client that crashes while it's behind is dropped at once" {
  with_server(() => {
    _ = ask("stuck", `register {"n":1}` + "\nwatch")
    _ = ask("client", "watch n=1..1")
    register_bulk("bulk")
    close("stuck")
    expect receive("client") == ["disappeared 2 1"]
  })
}

test "a service that half-closes and doesn't read is dropped after a second" {
  with_server(() => {
    _ = ask("client", "watch n=1..1")
    register_bulk("bulk")
    service = net.connect("127.0.0.1", 8090)
    service.add(`register {"n":1}` + "\nlist\n")
    wait(5s)
    expect receive("client") == [`appeared 1 101 {"n":1}`]

    Net.shutdown(service)
    expect write_bytes("client", "", 900ms).bytes().is_empty()
    expect write_bytes("client", "", 200ms).bytes() == "disappeared 1 101\n"

    var read = List<u8>()
    while service.next() is some(bytes) { read.extend(bytes) }

    expect read.ends_with("}\nerror too_slow a service has 1s to finish once it stops sending\n")
  })
}

// The simulated network ignores these options, so slow/vanish.py shows what they do.
test "each connection is set to give up on a silent machine after 100 s" {
  with_server(() => {
    _ = ask("first", "list")
    earlier = Sockets.set_option.calls.size
    _ = ask("second", "list")
    expect Sockets.set_option.calls[earlier..].any(call => {
      call.args.what == :user_timeout and call.args.value == :time(100s) and call.result == :done
    })
  })
}

test "a service that's cut off stays until the network gives up on it, and then disappears" {
  with_server(() => {
    _ = ask("client", "watch")
    service = host("far").run_function(() => net.connect("10.0.0.1", 8090))
    service.add("register \{}\n")
    expect receive("client") == ["appeared 1 1 \{}"]

    partition([host("far")])
    wait(90s)
    expect receive("client") == []
    wait(15m)  // The simulated network always takes this long.
    expect receive("client") == ["disappeared 1 1"]
    Net.close(service)
  })
}

test "a shutdown closes each connection and exits cleanly" {
  with_server(() => {
    expect ask("a", "register \{}") == ["registered 1"]
    since = checkpoint()
    send_sigterm()
    expect since.exit_codes() == [0]
    expect write_bytes("a", "", 1s).is_closed()
  })
}
