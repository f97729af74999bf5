// The protocol's commands: which one a line is, what it does, and how it's answered.
import idmap { Id }
import ./descriptor { BadDescriptor }
import ./output { Output }
import ./query { BadQuery }
import ./registry { Client, NotYours, OverQuota, Registry }

type Verb = register | update | watch | rewatch | list

// `verb` is none if the line's first word isn't one.
pub type Command { line: [u8], verb: Verb? }

// The client may be speaking another protocol, as a browser would, so this ends its connection.
pub data BadCommand { reason: Text }

// This is cheap, since a command that has to wait is read again in each turn.
pub fn Command.new(line: [u8]) -> Command {
  (word, _) = line.cut(' ')
  Command { line, verb: if word.utf8() is some(name) { Verb.from_name(name) } else { none } }
}

// Whether it could give watchers more to read. With nothing after its verb, it can only be refused.
pub fn Command.may_make_change(self) -> Bool {
  @verb is some(:register | :update) and @line.has(' ')
}

pub fn Command.run(self, client: Id<Client>, edit registry: Registry, edit output: Output)
    fails BadCommand {
  text = @line.utf8() else fail BadCommand { reason: "a line has to be UTF-8" }
  argument = (text.cut(' ').1 else "").trim()
  match @verb {
    some(:register) => output.say(register(client, edit registry, argument))
    some(:update) => output.say(update(client, edit registry, argument))
    some(:watch) => output.say(watch(client, edit registry, argument))
    some(:rewatch) => rewatch(client, edit registry, edit output, argument)
    some(:list) if argument.is_empty() => list(registry, edit output)
    some(:list) | none => fail BadCommand {
      reason: "expected register, update, watch, rewatch or list",
    }
  }
}

fn register(client: Id<Client>, edit registry: Registry, text: Str) -> Text {
  parsed = descriptor.parse(text) catch e { return "error bad_descriptor {e.reason}" }
  number = registry.register(client, parsed) catch e { return refusal(e, "registrations") }
  "registered {number}"
}

fn update(client: Id<Client>, edit registry: Registry, text: Str) -> Text {
  (word, changes) = text.cut(' ')
  {
    number = read_number(word) else fail NotYours {}
    registry.update(client, number, (changes else "").trim())
    "updated {number}"
  } catch e {
    match e {
      NotYours(_) => "error not_yours this connection has no registration with that number"
      BadDescriptor(bad) => "error bad_descriptor {bad.reason}"
    }
  }
}

fn watch(client: Id<Client>, edit registry: Registry, text: Str) -> Text {
  parsed = query.parse(text) catch e { return "error bad_query {e.reason}" }
  number = registry.watch(client, parsed) catch e { return refusal(e, "watchers") }
  "watching {number}"
}

// The watcher may have earlier changes still to read, so the reply waits until it has read them.
fn rewatch(client: Id<Client>, edit registry: Registry, edit output: Output, text: Str) {
  (word, new_query) = text.cut(' ')
  {
    number = read_number(word) else fail NotYours {}
    registry.rewatch(client, number, (new_query else "").trim())
    output.owe(:watching(number))
  } catch e {
    output.say(match e {
      NotYours(_) => "error not_yours this connection has no watcher with that number"
      BadQuery(bad) => "error bad_query {bad.reason}"
      OverQuota(quota) => refusal(quota, "new queries waiting")
    })
  }
}

fn list(registry: Registry, edit output: Output) {
  for id in registry.registration_ids() { output.owe(:registration(id)) }

  for id in registry.watcher_ids() { output.owe(:watcher(id)) }

  output.owe(:end)
}

// A number has to be written as the server writes it, so `02` and `+2` aren't 2.
fn read_number(word: Str) -> Int? {
  number = try word.to_int()
  if word == "{number}" { number } else { none }
}

fn refusal(quota: OverQuota, things: Str) -> Text {
  holder = match quota {
    :client => "this connection"
    :server => "the registry"
  }

  "error full {holder} has too many {things}"
}
