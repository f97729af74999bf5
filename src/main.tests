// These tests run the real main on a simulated network and clock.
import net
import sockets
import tasks
import server/scenarios { checkpoint, close, host, partition, send_sigterm, wait, write_bytes }

with scenarios

// ## Helpers

fn with_server(scenario: fn()) {
  scenarios.run(main, settings: ["--listen", "127.0.0.1:8090"], scenario)
}

// Sends text on the named connection, which stays open, and returns what arrives within a second.
fn send(connection: Str, text: Str) -> Text {
  write_bytes(connection, text, 1s).bytes().utf8_lossy()
}

// Sends one line, and returns the lines that come back.
fn ask(connection: Str, line: Str) -> List<Text> {
  send(connection, "{line}\n").lines().map(reply => copy reply)
}

fn receive(connection: Str) -> List<Text> { send(connection, "").lines().map(line => copy line) }

// Returns all that arrives until the server closes the connection.
fn read_to_end(connection: net.Conn) -> Text {
  var read = List<u8>()
  while connection.next() is some(bytes) { read.extend(bytes) }

  read.utf8_lossy()
}

// Asks for a listing, and leaves out the addresses.
fn listing(connection: Str = "operator") -> List<Text> {
  ask(connection, "list").map(line => without_address(line))
}

fn without_address(line: Str) -> Text {
  var words = line.words().list()
  if words[0] is "registration" | "watcher" { _ = words.remove(2) }
  words.join(" ")
}

// Sends an update that has to be accepted.
fn update(connection: Str, number: Int, changes: Str) {
  expect ask(connection, "update {number} {changes}") == ["updated {number}"]
}

fn expect_refusal(connection: Str, line: Str, code: Str) {
  replies = ask(connection, line)
  expect replies.size == 1 and replies[0].starts_with("error {code} ")
}

// Opens a query, and returns the numbers of the registrations that it reports as already there.
fn matches_of(connection: Str, query: Str) -> List<Text> {
  lines = ask(connection, "watch {query}")
  watcher = lines[0].strip_prefix("watching ") else panic("refused: {lines[0]}")
  expect lines.last() == "synced {watcher}"
  lines[1..lines.size - 1].map(line => {
    notice = line.strip_prefix("appeared {watcher} ") else panic("not an appearance: {line}")
    copy notice.cut(' ').0
  })
}

fn letters(count: Size) -> Text { "\"{"x".repeat(count)}\"" }

const eu_offer = `{"region":"eu","slots":2}`
const us_offer = `{"region":"us","slots":4}`
const full_eu_offer = `{"region":"eu","slots":0}`

const listed_offers: List<Text> = [
  "registration 1 {eu_offer}",
  "registration 2 {us_offer}",
  "registration 3 {full_eu_offer}",
]

// Registers those three, on a server that has had no others.
fn register_offers(connection: Str) {
  expect ask(connection, "register {eu_offer}\nregister {us_offer}\nregister {full_eu_offer}")
    == ["registered 1", "registered 2", "registered 3"]
}

// Registers 400 KB, which is more than the buffers on the way to a client hold.
fn register_bulk(connection: Str) {
  padding = "x".repeat(4000)
  for _ in 0..100 { _ = ask(connection, "register \{\"padding\":\"{padding}\"}") }
}

// Follows a watcher's notices as README.md says to, and returns the services that it ends up with.
fn usable_services(lines: [Text]) -> Map<Text, Text> {
  var seen = Set<Text>(), gone = Set<Text>(), usable = Map<Text, Text>()
  for line in lines {
    words = line.words().list()
    [kind, _, number, ..] = words else continue
    expect seen.add(number) == (kind == "appeared") and not gone.has(number)
    expect kind == "disappeared" or usable.has(number) == (kind == "changed" or kind == "suspended")
    if kind == "disappeared" { gone.add(number) }
    if words.get(3) is some(json) { usable[number] = json } else { usable.swap_remove(number) }
  }

  usable
}

// ## Lines

test "a line that isn't a command ends the connection, and nothing after it is run" {
  with_server(() => {
    lines: List<List<u8>> = [copy "POST / HTTP/1.1".bytes, [], [255, 0]]
    line = lines[each(0..3)]
    reply = write_bytes("a", concat([line, "\nregister \{}\n"]), 1s)
    expect reply.bytes().starts_with("error bad_command ") and reply.is_closed()
    expect ask("b", "register \{}") == ["registered 1"]
  })
}

test "the refusal of an unknown command names each of them" {
  with_server(() => {
    expect ask("a", "updates")
      == ["error bad_command expected register, update, watch, rewatch or list"]
  })
}

test "a command is its exact word, up to a space or the end of the line" {
  with_server(() => {
    expect_refusal("a", "register", "bad_descriptor")
    expect ask("a", "list  ") == ["end"]
    for i, line in ["list all", " list", "LIST", "watch\tn=1..1"] {
      reply = write_bytes("client-{i}", "{line}\n", 1s)
      expect reply.is_closed()
        and reply.bytes() == "error bad_command expected register, update, watch, rewatch or list\n"
    }
  })
}

test "a line may have 4096 bytes and no more" {
  with_server(() => {
    expect send("a", "register \{}".pad_end(4096) + "\r\n") == "registered 1\n"
    reply = write_bytes("a", "register \{}".pad_end(4097), 1s)
    expect reply.bytes() == "error too_long a line is at most 4096 bytes\n" and reply.is_closed()
  })
}

test "a command is refused for what it says before it's refused for the quota" {
  with_server(() => {
    _ = send("s", "register \{}\n".repeat(256) + "watch where gpu\n".repeat(256))
    expect_refusal("s", "register []", "bad_descriptor")
    expect_refusal("s", "register \{}", "full")
    expect_refusal("s", "watch where region = eu", "bad_query")
    expect_refusal("s", "watch", "full")
  })
}

test "commands that are sent together are each answered after the notices of the one before" {
  with_server(() => {
    _ = ask("s", `register {"n":1}` + "\nwatch n=1..1")
    commands = [`update 1 {"n":2}`, "rewatch 1 n=2..2", `update 1 {"n":2.0}`, "list"]
    expect ask("s", commands.join("\n")).map(line => without_address(line)) == [
      "updated 1",
      "suspended 1 1",
      "watching 1",
      `resumed 1 1 {"n":2}`,
      "synced 1",
      "updated 1",
      `changed 1 1 {"n":2.0}`,
      `registration 1 {"n":2.0}`,
      "watcher 1 n=2..2",
      "end",
    ]
  })
}

// ## Registering and listing

test "each registration gets a number of its own" {
  with_server(() => {
    expect ask("a", `register {"codec":"h264"}`) == ["registered 1"]
    close("a")
    expect send("b", "register \{}\r\nregister \{}\nregis") == "registered 2\nregistered 3\n"
    expect ask("b", "ter \{}") == ["registered 4"]
  })
}

test "a bad descriptor is refused, and the connection stays open" {
  with_server(() => {
    expect ask("a", "register []") == ["error bad_descriptor it isn't an object"]
    expect ask("a", "register \{}") == ["registered 1"]
  })
}

test "a connection may have 256 registrations" {
  with_server(() => {
    expect send("a", "register \{}\n".repeat(256)).ends_with("registered 256\n")
    expect ask("a", "register \{}") == ["error full this connection has too many registrations"]
    expect ask("b", "register \{}") == ["registered 257"]
  })
}

test "a descriptor can't pass for other lines, or reach a terminal as a command" {
  with_server(() => {
    _ = ask("client", "watch")
    offer = `{"a":"\u2028disappeared 1 7\u0085\u009b2J"}`
    _ = ask("service", "register {offer}")
    expect receive("client") == ["appeared 1 1 {offer}"]
    expect ask("operator", "list")[0].ends_with(offer)
  })
}

test "a registration is listed for as long as its connection is open" {
  with_server(() => {
    expect listing() == ["end"]
    _ = ask("a", `register {"n":1}`)
    _ = ask("b", `register {"n":2}`)
    _ = ask("a", `register {"n":3}`)
    _ = ask("c", `register {"n":4}`)
    close("b")
    wait(48h)
    expect listing()
      == [`registration 1 {"n":1}`, `registration 3 {"n":3}`, `registration 4 {"n":4}`, "end"]

    _ = ask("a", "nonsense")
    expect listing() == [`registration 4 {"n":4}`, "end"]
  })
}

test "a listing that's larger than the buffers arrives whole, before the next reply" {
  with_server(() => {
    register_bulk("a")
    lines = ask("operator", "list\nregister \{}")
    expect lines.size == 102 and lines[100..] == ["end", "registered 101"]
    for i, line in lines[..100] { expect line.starts_with("registration {i + 1} ") }
  })
}

// ## Watching

test "a watcher is told once as each matching service comes and goes" {
  with_server(() => {
    expect ask("client", `watch width=1280..1920 where codec = "h264"`)
      == ["watching 1", "synced 1"]
    _ = ask("narrow", `register {"codec":"h264","width":1279}`)
    _ = ask("other", `register {"codec":"av1","width":1920}`)
    _ = ask("match", `register {"codec":"h264","width":1920}`)
    expect receive("client") == [`appeared 1 3 {"codec":"h264","width":1920}`]

    close("narrow")
    close("other")
    wait(48h)
    expect receive("client") == []

    _ = send("match", "register \{\"codec\":\"h264\",\"width\":1280}")  // It crashes mid-line.
    close("match")
    expect receive("client") == ["disappeared 1 3"]
    expect receive("client") == []
  })
}

test "a late query reports the services that are still there, once" {
  with_server(() => {
    for name in ["a", "b", "c"] { _ = ask(name, "register \{}") }

    close("a")
    expect ask("client", "watch")
      == ["watching 1", "appeared 1 2 \{}", "appeared 1 3 \{}", "synced 1"]
    close("b")
    expect receive("client") == ["disappeared 1 2"]
  })
}

test "one connection can register and hold several queries" {
  with_server(() => {
    _ = ask("a", "watch n=1..2\nwatch n=2..3")
    expect ask("a", `register {"n":2}`)
      == ["registered 1", `appeared 1 1 {"n":2}`, `appeared 2 1 {"n":2}`]
    expect ask("a", "watch n=3..2") == ["error bad_query the low end of n is above its high end"]
    expect listing() == [`registration 1 {"n":2}`, "watcher 1 n=1..2", "watcher 2 n=2..3", "end"]

    close("a")
    expect listing() == ["end"]
  })
}

test "a text without its quotes is refused, and two attributes can still be put in order" {
  with_server(() => {
    _ = ask("p", `register {"region":"eu","slots":2}` + "\n" + `register {"region":"us","slots":3}`)
    _ = ask("a", `watch where region = "us"`)
    for (connection, line) in [
      ("d", "watch where region = eu"),
      ("d", "watch where region != eu"),
      ("d", "watch where slots > 0 and not (region contains eu)"),
      ("d", "watch where region starts_with e"),
      ("d", "watch where region like eu"),
      ("a", "rewatch 1 where region = eu"),
    ] {
      expect ask(connection, line)
        == ["error bad_query a text needs quotes, and only <, <=, > and >= compare two attributes"]
    }

    expect listing("d")[2..] == [`watcher 1 where region = "us"`, "end"]

    updated = `{"region":"us","slots":3,"used":1}`
    expect ask("d", "watch where used < slots") == ["watching 2", "synced 2"]
    update("p", 2, `{"used":1}`)
    expect receive("a") == ["changed 1 2 {updated}"] and receive("d") == ["appeared 2 2 {updated}"]
    expect ask("d", `watch where "us" = region and gpu = null`)
      == ["watching 3", "appeared 3 2 {updated}", "synced 3"]
  })
}

test "like only has an answer for a text or a missing attribute, and ignores case" {
  with_server(() => {
    for offer in [`{"t":"H264,HEVC"}`, `{"t":""}`, `{"t":7}`, `{}`] {
      _ = ask("s", "register {offer}")
    }

    expect matches_of("a", `where t like "%%"`) == ["1", "2"]
    expect matches_of("a", `where t like "h264_%vc"`) == ["1"]
    expect matches_of("a", `where not (t like "%hevc%")`) == ["2", "4"]
  })
}

test "two attributes aren't in order if one is missing, and have no order if their kinds differ" {
  with_server(() => {
    for offer in [`{"used":1,"slots":2}`, `{"used":1}`, `{"used":"1","slots":2}`] {
      _ = ask("s", "register {offer}")
    }

    expect matches_of("a", "where used < slots") == ["1"]
    expect matches_of("a", "where not (used < slots)") == ["2"]
  })
}

test "watchers that open while services come and go are each told once" {
  with_server(() => {
    told = simulate(only: [], () => tasks.map_index(6, i => {
      if i % 3 == 0 { return ask("client-{i}", "watch") }

      // Two services stay, and two are disconnected just after they register.
      _ = ask(
        "client-{i}",
        if i % 3 == 1 { `register {"stays":true}` } else { "register \{}\nbye" },
      )
      []
    }))

    for i in [0, 3] {
      lines = told[i] + receive("client-{i}")
      expect usable_services(lines).values() == [`{"stays":true}`, `{"stays":true}`]

      // Besides those two appearances, it only hears of the two that come and go.
      expect lines.count(line => line.ends_with(`{"stays":true}`)) == 2
      for line in lines {
        match line.words().list() {
          ["appeared", _, _, json] => expect json == `{"stays":true}` or json == `{}`
          words => expect words[0] is "watching" | "synced" | "disappeared"
        }
      }
    }
  })
}

// ## Updating

test "a watcher is sent the whole new descriptor, but only if an update alters it" {
  with_server(() => {
    expect ask("s", `register {"codec":"h264","slots":2,"region":"eu"}`) == ["registered 1"]
    expect ask("a", "watch slots=1..8")
      == ["watching 1", `appeared 1 1 {"codec":"h264","slots":2,"region":"eu"}`, "synced 1"]
    update("s", 1, `{"gpu":true,"slots":1,"region":null}`)
    expect receive("a") == [`changed 1 1 {"codec":"h264","slots":1,"gpu":true}`]

    update("s", 1, `{}`)
    update("s", 1, `{"slots":1,"zone":null}`)
    expect receive("a") == []

    // It's the same number, but it would be sent on differently.
    update("s", 1, `{"slots":1.0}`)
    expect receive("a") == [`changed 1 1 {"codec":"h264","slots":1.0,"gpu":true}`]
  })
}

test "a service that stops matching is suspended, and isn't heard of until it matches again" {
  with_server(() => {
    _ = ask("s", `register {"codec":"h264","slots":1}`)
    _ = ask("a", "watch slots=1..8")
    update("s", 1, `{"slots":0}`)
    expect receive("a") == ["suspended 1 1"]
    update("s", 1, `{"codec":"av1"}`)
    expect receive("a") == []
    update("s", 1, `{"slots":8}`)
    expect receive("a") == [`resumed 1 1 {"codec":"av1","slots":8}`]
    update("s", 1, `{"slots":8.0}`)
    expect receive("a") == [`changed 1 1 {"codec":"av1","slots":8.0}`]
  })
}

test "what a service matched before a query opened counts for nothing" {
  with_server(() => {
    _ = ask("s", `register {"slots":8}`)
    _ = ask("early", "watch slots=1..8")
    update("s", 1, `{"slots":9}`)
    expect receive("early") == ["suspended 1 1"]
    expect ask("late", "watch slots=1..8") == ["watching 2", "synced 2"]
    update("s", 1, `{"slots":3}`)
    expect receive("early") == [`resumed 1 1 {"slots":3}`]
    expect receive("late") == [`appeared 2 1 {"slots":3}`]
  })
}

test "an update's changes take effect together" {
  with_server(() => {
    _ = ask("s", `register {"codec":"av1","slots":3}`)
    _ = ask("a", "watch slots=1..8")
    expect ask("a", `watch where slots = 0 and codec = "av1"`) == ["watching 2", "synced 2"]
    update("s", 1, `{"slots":0,"codec":"vp9"}`)
    expect receive("a") == ["suspended 1 1"]
    close("s")
    expect receive("a") == ["disappeared 1 1"]
  })
}

test "a suspended service still disappears, and one that never matched doesn't" {
  with_server(() => {
    _ = ask("s", `register {"slots":3}`)
    _ = ask("never", `register {"slots":0}`)
    for client in ["a", "b"] { _ = ask(client, "watch slots=1..8") }

    update("s", 1, `{"slots":0}`)
    update("never", 2, `{"slots":9}`)
    expect receive("a") == ["suspended 1 1"] and receive("b") == ["suspended 2 1"]
    close("s")
    expect receive("a") == ["disappeared 1 1"] and receive("b") == ["disappeared 2 1"]
    close("never")
    expect receive("a") == [] and receive("b") == []
  })
}

test "an update that's refused changes nothing" {
  with_server(() => {
    _ = ask("s", `register {"slots":2}`)
    update("s", 1, `{"slots":3}`)
    expect ask("t", `register {"slots":0}`) == ["registered 2"]
    _ = ask("a", "watch slots=1..8")
    for line in [`update 1 {"slots":0}`, `update 99 {}`, `update 02 {}`, "update x nonsense"] {
      expect_refusal("t", line, "not_yours")
    }

    for line in [`update 1 {"slots":4,"tags":[1]}`, `update 1 {"9x":null}`, "update 1"] {
      expect_refusal("s", line, "bad_descriptor")
    }

    expect receive("a") == []
    expect listing("s")
      == [`registration 1 {"slots":3}`, `registration 2 {"slots":0}`, "watcher 1 slots=1..8", "end"]
  })
}

test "an update may leave 64 attributes and no more" {
  with_server(() => {
    _ = ask("s", `register {"slots":0}`)
    update("s", 1, "\{{List.filled_by(63, i => "\"a{i + 1}\":1").join(",")}}")
    expect_refusal("s", `update 1 {"a64":1}`, "bad_descriptor")
    update("s", 1, `{"a64":1,"a1":null}`)
  })
}

test "an update may leave 4096 bytes and no more" {
  with_server(() => {
    expect ask("s", "register \{\"t\":{letters(4000)}}") == ["registered 1"]
    expect_refusal("s", "update 1 \{\"u\":{letters(82)}}", "bad_descriptor")
    update("s", 1, "\{\"u\":{letters(81)}}")
  })
}

test "a watcher that's behind is told of every update, with the descriptor as it was then" {
  with_server(() => {
    _ = ask("a", "watch slots=1..8")
    expect ask("s", "register \{\"slots\":1,\"t\":{letters(3000)}}") == ["registered 1"]
    expect receive("a") == ["appeared 1 1 \{\"slots\":1,\"t\":{letters(3000)}}"]
    var expected = List<Text>()
    for n in 1..=150 {
      expect ask("s", "update 1 \{\"slots\":0}\nupdate 1 \{\"slots\":1,\"n\":{n}}")
        == ["updated 1", "updated 1"]
      expected += ["suspended 1 1", "resumed 1 1 \{\"slots\":1,\"t\":{letters(3000)},\"n\":{n}}"]
    }

    close("s")
    expect receive("a") == expected + ["disappeared 1 1"]
  })
}

test "an update names its registration just as this connection was given it" {
  with_server(() => {
    _ = ask("gone", "register \{}")
    close("gone")
    _ = ask("other", "register \{}")
    _ = ask("a", "register \{}\nregister \{}")
    for number in [
      "",
      "0",
      "1",
      "2",
      "5",
      "+3",
      "-3",
      "03",
      "3.0",
      "3e0",
      "3\{}",
      "18446744073709551619",
    ] {
      expect_refusal("a", "update {number} \{}", "not_yours")
    }

    expect_refusal("a", "update", "not_yours")
    expect_refusal("a", "update 2 nonsense", "not_yours")
    expect ask("a", "update 3  \{\"n\":1} \r") == ["updated 3"]
    expect listing() == [`registration 2 {}`, `registration 3 {"n":1}`, `registration 4 {}`, "end"]
  })
}

test "watchers that open while services update end up with just those that match" {
  with_server(() => {
    for i in 1..=3 { _ = ask("client-{i}", `register {"slots":0}`) }

    // One service ends up matching, one ends up suspended, and one is disconnected.
    told = simulate(only: [], () => tasks.map_index(5, i => {
      if i == 0 or i == 4 { return ask("client-{i}", "watch slots=1..8") }
      updates = [1, 0, 2, 3, 0, 9 - i % 2].map(slots => "update {i} \{\"slots\":{slots}}")
      _ = ask("client-{i}", updates.join("\n") + if i == 3 { "\nbye" } else { "" })
      []
    }))

    for i in [0, 4] {
      expect usable_services(told[i] + receive("client-{i}")).into_list() == [("1", `{"slots":8}`)]
    }
  })
}

// ## Replacing a query

test "a rewatch is answered with just the differences, which no other watcher hears of" {
  with_server(() => {
    expect ask("other", "watch slots=1..8") == ["watching 1", "synced 1"]
    register_offers("s")
    expect receive("other") == ["appeared 1 1 {eu_offer}", "appeared 1 2 {us_offer}"]
    expect ask("a", `watch where region = "eu"`)
      == ["watching 2", "appeared 2 1 {eu_offer}", "appeared 2 3 {full_eu_offer}", "synced 2"]

    expect ask("a", "rewatch 2 slots=1..8")
      == ["watching 2", "appeared 2 2 {us_offer}", "suspended 2 3", "synced 2"]
    expect ask("a", "rewatch 2 slots=1..8") == ["watching 2", "synced 2"]
    expect receive("other") == []
  })
}

test "changes after a rewatch are told by the new query" {
  with_server(() => {
    register_offers("s")
    _ = ask("other", "watch slots=1..8")
    _ = ask("a", `watch where region = "eu"`)
    _ = ask("a", "rewatch 2 slots=1..8")

    updated = `{"region":"us","slots":3}`
    update("s", 2, `{"slots":3}`)
    expect receive("other") == ["changed 1 2 {updated}"]
    expect receive("a") == ["changed 2 2 {updated}"]

    // The old query would have matched this one.
    late = `{"region":"eu","slots":9}`
    expect ask("t", "register {late}") == ["registered 4"]
    expect receive("other") == [] and receive("a") == []
    expect ask("a", "rewatch 2 slots=1..9") == ["watching 2", "appeared 2 4 {late}", "synced 2"]
    close("t")
    expect receive("other") == [] and receive("a") == ["disappeared 2 4"]
  })
}

test "a rewatch that's refused changes nothing" {
  with_server(() => {
    register_offers("s")
    _ = ask("other", "watch slots=1..8")
    _ = ask("a", "watch slots=1..9")
    for rest in [" 1 slots=1..9", " 99", " 02", " 3 slots=9..1", ""] {
      expect_refusal("a", "rewatch{rest}", "not_yours")
    }

    expect_refusal("a", "rewatch 2 slots=9..1", "bad_query")
    expect listing("a") == listed_offers + ["watcher 1 slots=1..8", "watcher 2 slots=1..9", "end"]
  })
}

test "a new query may be empty, and its watcher keeps its place in a listing" {
  with_server(() => {
    register_offers("s")
    _ = ask("t", `register {"slots":9}`)
    _ = ask("a", "watch slots=1..8")
    _ = ask("other", "watch slots=1..9")
    expect ask("a", "rewatch 1")
      == ["watching 1", "appeared 1 3 {full_eu_offer}", `appeared 1 4 {"slots":9}`, "synced 1"]
    expect listing()
      == listed_offers + [`registration 4 {"slots":9}`, "watcher 1", "watcher 2 slots=1..9", "end"]
    close("t")
    expect receive("a") == ["disappeared 1 4"] and receive("other") == ["disappeared 2 4"]
  })
}

test "a connection may have 256 watchers, and a rewatch uses none of that quota" {
  with_server(() => {
    register_offers("s")
    expect send("a", "watch where gpu\n".repeat(256))
      == List.filled_by(256, i => "watching {i + 1}\nsynced {i + 1}\n").join("")
    expect_refusal("a", "watch where gpu", "full")
    expect ask("a", `rewatch 256 where region = "us"`)
      == ["watching 256", "appeared 256 2 {us_offer}", "synced 256"]
  })
}

test "a watcher that's behind is told the earlier changes by its old query, before the differences" {
  with_server(() => {
    register_offers("s")
    _ = ask("a", "watch")
    var expected = List<Text>()
    for n in 1..=150 {
      changes = "\"t\":{letters(3000)},\"n\":{n}"
      update("s", 1, "\{{changes}}")
      expected.push("changed 1 1 \{\"region\":\"eu\",\"slots\":2,{changes}}")
    }

    expect ask("a", `rewatch 1 where region = "us"`)
      == expected + ["watching 1", "suspended 1 1", "suspended 1 3", "synced 1"]
  })
}

test "a service that a watcher has heard of never appears again, whichever query brings it back" {
  with_server(() => {
    _ = ask("s", `register {"n":1}`)
    expect ask("a", "watch n=1..1") == ["watching 1", `appeared 1 1 {"n":1}`, "synced 1"]
    expect ask("a", "rewatch 1 n=2..2") == ["watching 1", "suspended 1 1", "synced 1"]
    expect ask("a", "rewatch 1 n=1..1") == ["watching 1", `resumed 1 1 {"n":1}`, "synced 1"]

    // An update and a new query each bring back what the other suspended.
    update("s", 1, `{"n":2}`)
    expect ask("a", "rewatch 1 n=2..2")
      == ["suspended 1 1", "watching 1", `resumed 1 1 {"n":2}`, "synced 1"]
    expect ask("a", "rewatch 1 n=3..3") == ["watching 1", "suspended 1 1", "synced 1"]
    update("s", 1, `{"n":3}`)
    expect receive("a") == [`resumed 1 1 {"n":3}`]

    expect ask("a", "rewatch 1 n=4..4") == ["watching 1", "suspended 1 1", "synced 1"]
    close("s")
    expect receive("a") == ["disappeared 1 1"]
  })
}

test "a rewatch names its watcher just as this connection was given it, and reads as a watch does" {
  with_server(() => {
    _ = ask("gone", "watch")
    close("gone")
    _ = ask("other", "watch")
    _ = ask("a", "watch")
    for number in ["0", "1", "2", "4", "+3", "-3", "03", "3.0", "3n=1..1", "18446744073709551619"] {
      expect_refusal("a", "rewatch {number} where", "not_yours")
    }

    longest = "where t = {letters(1012)}"
    for text in [
      "where",
      "n=1",
      "n=2..1",
      "where a.b",
      "where\u{1b}",
      "where t = {letters(1013)}",
    ] {
      expect_refusal("a", "rewatch 3 {text}", "bad_query")
      expect ask("a", "rewatch 3 {text}") == ask("a", "watch {text}")
    }

    expect listing() == ["watcher 2", "watcher 3", "end"]
    expect ask("a", "rewatch  3  {longest} \r") == ["watching 3", "synced 3"]
    expect listing() == ["watcher 2", "watcher 3 {longest}", "end"]
  })
}

test "watchers that change their queries while services update end up with the latest matches" {
  with_server(() => {
    for i in 1..=3 { _ = ask("client-{i}", `register {"slots":0}`) }

    for i in 4..=5 { _ = ask("client-{i}", "watch slots=1..8") }

    // One service ends up matching, one ends up suspended, and one is disconnected.
    told = simulate(only: [], () => tasks.map([1, 2, 3, 4, 5], i => {
      lines = if i <= 3 {
        [1, 0, 2, 3, 0, 9 - i % 2].map(slots => "update {i} \{\"slots\":{slots}}")
      } else {
        ["0..1", "2..3", "0..0", "1..8", "9..9"].map(ends => "rewatch {i - 3} slots={ends}")
      }

      ask("client-{i}", lines.join("\n") + if i == 3 { "\nbye" } else { "" })
    }))

    for i in 4..=5 {
      expect usable_services(told[i - 1] + receive("client-{i}")).into_list()
        == [("2", `{"slots":9}`)]
    }
  })
}

// ## Clients that are slow to read

test "a watcher that pauses holds up nobody, and misses nothing" {
  with_server(() => {
    _ = ask("slow", "watch")
    _ = ask("quick", "watch n=1..1")
    register_bulk("bulk")
    _ = ask("brief", `register {"n":1}`)
    close("brief")
    expect receive("quick") == [`appeared 2 101 {"n":1}`, "disappeared 2 101"]

    lines = receive("slow")
    expect lines[100..] == [`appeared 1 101 {"n":1}`, "disappeared 1 101"]
    for i, line in lines[..100] { expect line.starts_with("appeared 1 {i + 1} ") }
  })
}

test "a watcher hears at once of a registration whose reply finds its socket full" {
  with_server(() => {
    _ = ask("client", "watch n=1..1")
    padding = "x".repeat(4000)
    for _ in 0..10 { _ = ask("bulk", "register \{\"padding\":\"{padding}\"}") }

    // It reads nothing, so one of these listings is the last that fits.
    service = net.connect("127.0.0.1", 8090)
    service.add("list\nregister \{\"n\":1}\n".repeat(10))
    wait(1s)
    told = receive("client")
    registered = listing().count(line => line.ends_with(`{"n":1}`))
    expect 0 < registered < 10 and told.size == registered
    Net.close(service)
  })
}

test "a client that stops reading is disconnected after a minute, and its registration goes" {
  with_server(() => {
    _ = ask("stuck", `register {"n":1}` + "\nwatch")
    _ = ask("client", "watch n=1..1")
    register_bulk("bulk")
    wait(30s)
    expect receive("client") == []
    wait(30s)
    expect receive("client") == ["disappeared 2 1"]
  })
}

// ## How connections end

test "a client that crashes while it's behind is disconnected at once" {
  with_server(() => {
    _ = ask("stuck", `register {"n":1}` + "\nwatch")
    _ = ask("client", "watch n=1..1")
    register_bulk("bulk")
    close("stuck")
    expect receive("client") == ["disappeared 2 1"]
  })
}

test "a service that half-closes has its whole lines run, and not a last one with no newline" {
  with_server(() => {
    _ = ask("client", "watch")
    service = net.connect("127.0.0.1", 8090)
    service.add(`register {"n":1}` + "\n")
    expect receive("client") == [`appeared 1 1 {"n":1}`]

    service.add(`update 1 {"n":2}` + "\n" + `update 1 {"n":3}`)
    Net.shutdown(service)
    expect read_to_end(service)
      == "registered 1\nupdated 1\nerror bad_command the last line has no newline\n"
    expect receive("client") == [`changed 1 1 {"n":2}`, "disappeared 1 1"]
  })
}

test "a service that half-closes and doesn't read is disconnected after a second" {
  with_server(() => {
    _ = ask("client", "watch n=1..1")
    register_bulk("bulk")
    service = net.connect("127.0.0.1", 8090)
    service.add(`register {"n":1}` + "\nlist\n")
    wait(5s)
    expect receive("client") == [`appeared 1 101 {"n":1}`]

    Net.shutdown(service)
    expect write_bytes("client", "", 900ms).bytes().is_empty()
    expect write_bytes("client", "", 200ms).bytes() == "disappeared 1 101\n"

    read = read_to_end(service)
    expect read.ends_with("}\nerror too_slow a service has 1s to finish once it stops sending\n")
  })
}

// The simulated network ignores these options, so slow/vanish.py shows what they do.
test "each connection is set to give up on a silent machine after 100 s" {
  with_server(() => {
    _ = ask("first", "list")
    earlier = Sockets.set_option.calls.size
    _ = ask("second", "list")
    expect Sockets.set_option.calls[earlier..].any(call => {
      call.args.what == :user_timeout and call.args.value == :time(100s) and call.result == :done
    })
  })
}

test "a service that's cut off stays until the network gives up on it, and then disappears" {
  with_server(() => {
    _ = ask("client", "watch")
    service = host("far").run_function(() => net.connect("10.0.0.1", 8090))
    service.add("register \{}\n")
    expect receive("client") == ["appeared 1 1 \{}"]

    partition([host("far")])
    wait(90s)
    expect receive("client") == []
    wait(15m)  // The simulated network always takes this long.
    expect receive("client") == ["disappeared 1 1"]
    Net.close(service)
  })
}

test "a shutdown closes each connection and exits cleanly" {
  with_server(() => {
    expect ask("a", "register \{}") == ["registered 1"]
    since = checkpoint()
    send_sigterm()
    expect since.exit_codes() == [0]
    expect write_bytes("a", "", 1s).is_closed()
  })
}
