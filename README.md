# Capability query registry

This server lets programs on a private network find each other by what they can do. A service
connects and registers a description of itself, such as its codec and its region. A client opens a
standing query, called a watcher, and is told as matching services appear, change and disappear. A
registration lasts as long as the connection that made it, so a service that crashes is removed
without having to say so. There's no sign-in, and nothing is saved.

## A first use
Build the server and start it:

    stet build
    tmp/main --listen 127.0.0.1:7400

Save this client as client.py. It keeps a set of the usable services that match its query, and
prints that set after each line from the server. It needs Python 3.10 or later.

```python
import json
import socket

watch = b'watch width=1280..1920 where codec = "h264"\n'
connection = socket.create_connection(("127.0.0.1", 7400))
connection.sendall(watch)

usable = {}
for line in connection.makefile(encoding="utf-8"):
    match line.split(maxsplit=3):
        case ["appeared" | "resumed" | "changed", _, number, descriptor]:
            usable[number] = json.loads(descriptor)
        case ["suspended" | "disappeared", _, number]:
            usable.pop(number, None)
        case ["dropped", _]:
            usable.clear()
            connection.sendall(watch)
    print(line.split()[0], usable, flush=True)
```

Save this service as service.py. It registers, and stays connected until you press Enter.

```python
import socket

connection = socket.create_connection(("127.0.0.1", 7400))
connection.sendall(b'register {"codec":"h264","width":1920}\n')
print(connection.makefile().readline(), end="")
input("Press Enter to stop. ")
```

Run `python3 client.py` in a second terminal, and `python3 service.py` in a third. Then stop the
service. The client prints:

```text
watching {}
synced {}
appeared {'1': {'codec': 'h264', 'width': 1920}}
disappeared {}
```

## Protocol
Commands and replies are lines of UTF-8 over TCP, so `nc 127.0.0.1 7400` is a client. Here `>` is
sent and `<` is received, on three connections:

    service  > register {"codec":"h264","width":1920,"region":"eu"}
    service  < registered 1
    client   > watch width=1280..1920 where codec = "h264"
    client   < watching 1
    client   < appeared 1 1 {"codec":"h264","width":1920,"region":"eu"}
    client   < synced 1
    operator > list
    operator < registration 1 127.0.0.1:50412 {"codec":"h264","width":1920,"region":"eu"}
    operator < watcher 1 127.0.0.1:50418 width=1280..1920 where codec = "h264"
    operator < end
    service  > update 1 {"width":1280,"region":null}
    service  < updated 1
    client   < changed 1 1 {"codec":"h264","width":1280}
    client   > rewatch 1 width=1920..3840
    client   < watching 1
    client   < suspended 1 1
    client   < synced 1
               (the service closes its connection, or crashes)
    client   < disappeared 1 1

| Command | Reply |
|-|-|
| `register DESCRIPTOR` | `registered R` |
| `update R CHANGES` | `updated R` |
| `watch QUERY` | `watching W`, then `appeared W R DESCRIPTOR` for each match that's there, then `synced W`. From then on, the notices below |
| `rewatch W QUERY` | `watching W`, then the differences between W's old query and this one, then `synced W`. From then on, this query's notices |
| `list` | `registration R ADDRESS DESCRIPTOR` for each, `watcher W ADDRESS QUERY` for each, then `end`. Both kinds are oldest first |

R is the number that the server gives a registration, and W is the one that it gives a watcher. One
connection may use any of these commands, many times. To end a registration or a watcher, close its
connection.

A **descriptor** is a flat JSON object of texts, numbers and booleans. Its names are ASCII letters,
digits and `_`, and don't begin with a digit.

**Changes** are written like a descriptor. Each member sets an attribute, and `null` removes one.
They take effect together. Attributes keep their places, and new ones go at the end. R has to be
written just as `registered` gave it, on the same connection.

A **query** is any number of ranges, and then optionally `where` and a condition. All of them have
to hold, so a bare `watch` matches everything.
- A range, such as `fps=29.97..60`, includes both ends. Numbers are compared exactly.
- A condition has `=`, `!=`, `<`, `<=`, `>`, `>=`, `in ("eu", "us")`, `contains`, `starts_with` and
  `like`, joined by `and`, `or`, `not` and parentheses. `region = null` means that it's missing.
- A text needs quotes, since a bare word is an attribute's name. Only `<`, `<=`, `>` and `>=` may
  have an attribute on both sides, as in `used < slots`. So `region = eu` gets `bad_query`.

A **rewatch** gives a watcher a new query in place of its old one. W has to be written just as
`watching` gave it, on the same connection. The differences are among the live services, oldest
first: `appeared` for each that only matches the new query, or `resumed` if W has been told of it
before, and `suspended` for each that only matches the old. Earlier changes are told by the old
query, ahead of the differences. The watcher keeps its number and its place in a listing, uses no
more quota, and no other watcher hears of it.

A **refusal** is `error CODE REASON`. After `bad_descriptor`, `bad_query`, `not_yours` or `full`,
nothing has changed and the connection stays open. After `bad_command`, `too_long` or `too_slow`,
the connection is closed.

## Notices
A watcher is sent these notices. The last column says how to keep a set of usable services, as
client.py does.

| Notice | When | What to do |
|-|-|-|
| `appeared W R DESCRIPTOR` | R matches, for the first time since W opened | Add it |
| `changed W R DESCRIPTOR` | R was updated, and still matches | Replace it |
| `suspended W R` | R was updated or W's query was replaced, and R no longer matches | Remove it |
| `resumed W R DESCRIPTOR` | R was suspended, and matches again | Add it |
| `disappeared W R` | R had appeared, and its connection has closed | Remove it, if you still hold it |
| `dropped W` | Your connection fell too far behind, and W has ended | Empty the set, and watch again |

DESCRIPTOR is always the whole new one. An update that alters nothing has no notice. A watcher
that's behind is still told of every step, with the descriptor as it was then, even if the service
has gone since.

Once the client has caught up, its set has exactly the live services that match its latest query,
with their current descriptors. Keep one such set for each W, and go on with it after a `rewatch`.
If W is dropped or the connection ends, empty the set and watch again, which gives a new W.

## Limits
| What | Limit |
|-|-|
| A line | 4,096 bytes |
| A query | 1,024 bytes |
| A descriptor | 64 attributes. After an update, it may have 4,096 bytes as it's sent on |
| Registrations | 256 on a connection, and 10,000 in all |
| Watchers | 256 on a connection, and 10,000 in all |
| Connections | 4,096. Any more have to wait |

A `rewatch`'s query waits until its watcher has read the earlier changes. Once 1,000 are waiting in
all, a `rewatch` gets `full` if its connection already has one waiting. That's checked last.

## Slow clients and overload
A client that doesn't read its output for 60 s is disconnected.

Each registration, disappearance and update that alters something is one change, whether or not it
matches a query. A client is as far behind as its rearmost watcher. Other clients can put yours
behind, but that never ends your registration. Once a client is over 50,000 changes behind:
- If it has no registration, it gets `too_slow` and is disconnected.
- If it has one, it stays connected, and gets `dropped W` for each of its watchers, lowest first.
  There are no more notices for W. W leaves the listing and frees its quota, and `rewatch W` gets
  `not_yours`. Every command still gets its reply.

The server tries not to let it come to that. While a client is 25,000 changes behind, each
`register` and `update` waits for it, for up to 1 s. But the server only waits for a client that
reads promptly, and gets through a change in 10 µs plus 1 µs for each of its watchers. That's for
all of its queries and their notices together, and 256 queries of a range and two comparisons take
about a third of it. Nobody waits for a client that takes longer, or whose socket is full.

NOTES.md has the finer rules, and what the heaviest uses cost in time and memory.

## What's proved, and what's tested
You can rely on the registry's bookkeeping, which is proved whatever clients do and in whatever
order. A registration stays until its client is disconnected, and then it goes. A watcher is told at
most once that a service has appeared, and at most once that it has gone. Once it has caught up, its
notices add up to exactly the live services that match its query, including those that registered
before it opened.

What lies between that bookkeeping and the network is only tested. That includes reading commands
and conditions, noticing that a connection has ended, sending the lines, and keeping up under load.

`stet prove --thorough` checks the proofs, and `stet test --thorough --scripts` runs the tests.

### Proved
The claims are in src/registry.stet, src/journal.stet, src/view.stet, src/query.stet,
src/session.stet and src/output.stet.

These are proved of registrations and watchers:
- Within the quotas, `register` and `watch` succeed, and each adds just one. Nothing else adds any.
- Each belongs to one connected client, and has that client's address. Disconnecting the client
  removes all of its own. Nothing else removes a registration. A watcher also goes if all of its
  client's are dropped.
- A client that's too far behind is marked for disconnection exactly when it has no registration. If
  it has one, a `dropped` is queued for each watcher that ends. Acting on the mark, and writing
  those lines, are only tested.
- No number is given to two registrations, or to two watchers, until a restart.
- Only its own client's `update` changes a registration, and only its own client's `rewatch` changes
  a watcher's query. Each keeps its number and its address, and no other is changed.
- The owner's valid `update` is accepted, however full the registry is. Its valid `rewatch` is
  refused exactly when 1,000 new queries are waiting and it has one waiting itself. One that's
  refused changes nothing, and nor does an update that alters nothing.
- A listing starts from just the live registrations and watchers, each once, oldest first.

These are proved of what a watcher is told, for as long as it lasts:
- A query matches exactly when its condition and all of its ranges do. A range matches exactly when
  the attribute is a number between its ends, both included.
- A watcher misses no change. For each, it gets just the notice in the table above, if any, with the
  descriptor as it was then.
- However often a service or a query changes, a watcher gets at most one `appeared` for the service,
  before any other notice of it. It gets at most one `disappeared`, last, once the service has gone.
- After a `rewatch`, earlier changes are told by the old query. Then come just the differences among
  the services that were live at that time, oldest first. Later changes are told by the new query.
- `synced` comes once for each query: after the matches that were already there, or after the
  differences, and before any later change.
- Once a watcher has caught up, a client that follows the table holds exactly the live services that
  match its latest query, with their current descriptors. That includes those from before it opened.
  It has been told `disappeared` of each one that appeared and has gone, and the watcher no longer
  remembers those as suspended.
- A client counts as too many changes behind exactly when one of its watchers is over the limit.
  One that only registers, or that has caught up, never does. Changes count even if they don't
  match, so a flood from others can end the watchers of a client that reads promptly.

### Only tested
The proofs don't cover the connections. They don't say when the server disconnects a client, who is
waited for, or that a notice reaches it. They also take as given what a query's text means, an
attribute's value, which of two numbers is larger, whether a condition holds, and what an update
makes of a descriptor. Those and the rest are only tested:

| What | How |
|-|-|
| Parsing, looking up attributes, evaluating conditions and comparing numbers | Examples, and drawn queries and descriptors against a plain model (src/conditions.tests, src/query.tests) |
| Splitting lines, and recognizing commands | Examples (src/input.tests, src/command.tests, src/main.tests) |
| Reading R and W, applying changes to a descriptor, and the limits on the result | Examples, and drawn changes against a plain list (src/descriptor.tests, src/main.tests) |
| That old changes are freed, and that a watcher's memory for suspended services is used again | Examples (src/registry.tests). The process's memory was only measured by hand |
| That watchers do catch up, and that replies, notices and listings are written out whole and in order | Drawn histories against a model that sees only the lines (src/session.tests), and examples (src/output.tests) |
| That a close, a half-close or a crash leads to a disconnection, even while the server isn't reading | The server on a simulated network (src/main.tests), and the built program (test/connections.py) |
| That a client is disconnected after 60 s without reading, or once it's 50,000 changes behind with no registration | The server on a simulated network (src/main.tests), and the built program (test/overload.py) |
| That a service outlasts others' changes, gets every reply, and gets each notice or else `dropped` | Drawn histories (src/server.tests), and the built program (test/overload.py) |
| That a client whose new queries pile up is refused and stays open, and that a query's memory is in proportion to its text | A session on a simulated clock (src/session.tests), examples (src/query.tests), and the built program (test/capacity.py) |
| That the server never sleeps while it owes a client a line | Drawn histories with full sockets (src/server.tests) |
| That descriptors are sent on safe to print | Drawn texts, and every unsafe character (src/descriptor.tests) |
| That a query's time on one descriptor is bounded, that `like` rules out a text about as quickly as `contains`, and that costly queries don't keep a crowd of connections waiting | The built program (test/query_time.py), and examples (src/intake.tests) |
| That a prompt client keeps its watchers while others come, go or update in bulk, and nobody waits for a slow one, within the bounds in NOTES.md | Rounds on a simulated clock (src/server.tests, src/pace.tests), and the built program (test/overload.py) |
| That a machine which vanishes is disconnected | The gate checks that keepalive and the user timeout are set. slow/vanish.py waits for them to act, and is run by hand |
| 4,000 connections, a full registry of the largest descriptors, and 1,000 updates a second beside 300 watchers, with ranges and with `like` | The built program (test/capacity.py) |
| That the example at the top of this page runs as shown | The built program (test/readme.py) |

It isn't proved that the server never panics. Indexes, sums and the registry's `require` lines are
checked at run time wherever the compiler couldn't prove them.
