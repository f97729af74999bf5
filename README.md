# Capability query registry

Services on a private network connect and register what they can do. Clients open standing queries,
and are told as matching services appear and disappear. A registration lasts as long as the
connection that made it. There's no sign-in, and nothing is saved.

    stet build
    tmp/main --listen 127.0.0.1:7400

## Protocol
Commands and replies are lines of UTF-8 over TCP, so `nc 127.0.0.1 7400` is a client. Here `>` is
sent and `<` is received, on three connections:

    service  > register {"codec":"h264","width":1920,"region":"eu"}
    service  < registered 1
    client   > watch width=1280..1920 where codec = "h264"
    client   < watching 1
    client   < appeared 1 1 {"codec":"h264","width":1920,"region":"eu"}
    client   < synced 1
    operator > list
    operator < registration 1 127.0.0.1:50412 {"codec":"h264","width":1920,"region":"eu"}
    operator < watcher 1 127.0.0.1:50418 width=1280..1920 where codec = "h264"
    operator < end
               (the service closes its connection, or crashes)
    client   < disappeared 1 1

| Command | Reply |
|-|-|
| `register DESCRIPTOR` | `registered R` |
| `watch QUERY` | `watching W`, then `appeared W R DESCRIPTOR` for each match that's there, then `synced W`. From then on, `appeared W R DESCRIPTOR` and `disappeared W R` |
| `list` | `registration R ADDRESS DESCRIPTOR` for each, `watcher W ADDRESS QUERY` for each, then `end` |

One connection may use any of these, many times. To end a registration or a query, close it.

A **descriptor** is a flat JSON object of texts, numbers and booleans. Its names are ASCII letters,
digits and `_`, and don't begin with a digit.

A **query** is any number of ranges, and then optionally `where` and a condition. All of them have to
hold, so a bare `watch` matches everything.
- A range, such as `fps=29.97..60`, includes both ends. Numbers are compared exactly.
- A condition has `=`, `!=`, `<`, `<=`, `>`, `>=`, `in ("eu", "us")`, `contains`, `starts_with` and
  `like`, joined by `and`, `or`, `not` and parentheses. `region = null` means that it's missing.

A refusal is `error CODE REASON`. After `bad_descriptor`, `bad_query` or `full`, the connection stays
open. After `bad_command`, `too_long` or `too_slow`, it's closed.

| Limit | |
|-|-|
| Line, query | 4,096 bytes, 1,024 bytes |
| Attributes in a descriptor | 64 |
| Registrations, and likewise watchers | 256 on a connection, 10,000 in all |
| Connections | 4,096, and any more wait |
| A slow client is disconnected | after 60 s without reading its output, or once it's 50,000 changes behind |
| A `register` waits | up to 1 s, while a client that isn't slow is 25,000 changes behind |

## What's proved, and what's tested
Proved of the registry's state (src/registry.stet and src/journal.stet), for any order of calls:
- Within the quotas, registering and watching succeed. Every registration and watcher belongs to a
  connected client, and is given that client's address. Disconnecting a client removes all of its
  own, and nothing else removes any.
- A client stays until it's disconnected. Only registering adds a registration and only watching
  adds a watcher, and each adds just one.
- No number is given to two registrations, or to two watchers.
- A watcher is never given a notice twice. It's told of a disappearance only after the appearance,
  and only once the registration has gone.
- A watcher loses no change, and is given one exactly when its query matches. Once it has caught up,
  it knows just the matching registrations that are live, including those from before it opened.
- A watcher is given `synced` once, after all that was there when it opened and before any later
  change.
- A client is picked out as too far behind exactly when one of its watchers has more unread changes
  than the limit. So that never happens to one that only registers, or that has caught up.
- A listing starts from just the live registrations and watchers, each once, oldest first.
- A query matches exactly when its condition and all of its ranges do, and a range matches exactly
  when the attribute is a number between its ends, both included (src/query.stet).

The proofs stop at the registry's calls, and take the answer of a condition and the order of two
numbers as given. The rest is only tested:

| What | How |
|-|-|
| Parsing, looking up attributes, evaluating conditions and comparing numbers | Examples, and drawn queries and descriptors against a plain model (src/conditions.tests, src/query.tests) |
| That watchers do catch up, and that replies, notices and listings are written out whole and in order | Drawn histories against a model that sees only the lines (src/session.tests) |
| That a close, a half-close or a crash leads to a disconnection, even while the server isn't reading | The server on a simulated network (src/main.tests), and the built program (test/run.py) |
| That the server never sleeps while it owes a client a line | Drawn histories with full sockets (src/server.tests) |
| That descriptors are sent on safe to print | Drawn texts, and every unsafe character (src/descriptor.tests) |
| That a query's time on one descriptor is bounded, and that costly queries don't keep new connections waiting | The built program |
| That a prompt client is kept while others come and go in bulk, and nobody waits for a slow one, within the bounds at the top of NOTES.md | Rounds on a simulated clock (src/server.tests), and the built program |
| That a machine which vanishes is dropped | The gate checks that keepalive and the user timeout are set. slow/vanish.py waits for them to act, and is run by hand |
| 4,000 connections, and a full registry of the largest descriptors | The built program |

It isn't proved that the server never panics. Indexes, sums and the registry's `require` lines are
checked at run time wherever the compiler couldn't prove them.
