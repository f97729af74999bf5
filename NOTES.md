# Notes

## Open questions
- **Who may list?** The spec speaks of an operator, but gives no way to tell one from a client. The
  network is private and any client can watch everything, so anyone may list. That shows them other
  clients' queries and addresses.
- **Is a half-closed connection open?** TCP can't tell one from a process that has crashed, so it
  counts as closing: what it asked for is answered, within the limits below, and then it ends.
- **Who gives way under overload?** With bounded memory, rules 1 and 6 can't both hold when changes
  come faster than one client can be told of them. So a client that's slow itself is disconnected,
  and for any other, new registrations wait a little (see below). That isn't always enough. With
  3,900 connections registering and leaving nonstop, a client that had 256 queries of 45 `like`s
  each was disconnected in 14 s, though one with 256 ranges was kept. The alternative is to have
  registrations wait for as long as such a client needs, which could be tens of seconds.
- **May one machine use up what all share?** The limits are per connection and in all, with none per
  address, since many services may be behind one. So 40 connections can fill the registry, and 4,096
  silent ones shut everyone else out. Each client with the costliest queries adds 4 to 8 ms to every
  other client's commands. 4,000 connections that list a full registry at once and don't read hold
  everyone up for 6 s, and take 1.9 GB until they're dropped. The alternative is a quota per
  address.

## Rules that must always hold
1. My registration lasts exactly as long as my connection. It goes when I close or crash, and
   nothing that another client does removes it.
2. My watcher is told once that a matching service has appeared, and never twice.
3. My watcher is told once that such a service has gone, after it was told of it, and never while
   the service is still there.
4. A query that I open late still reports each matching service that's there, once.
5. A number matches my range exactly when it lies between the two ends, both included, and I never
   hear of a service that doesn't match my query.
6. A client that is slow or sends nonsense doesn't hold up mine, or make me miss a notice.

## Other rules
- A service whose machine or network vanishes, so that no close arrives, is dropped about 100 to 200
  seconds after its machine last answered, which an idle one is asked to do every 20 seconds. A
  client's silence alone never ends a connection.
- A service that half-closes has a second for its remaining answers, and then gets `too_slow`. Any
  other client that half-closes gets it once its queries have run for a second with nothing to send.
- TCP only reports a client's reading in large steps, so one that reads a backlog at just a few KB a
  second may count as not reading.
- While a client is over 25,000 changes behind through no fault of its own, each `register` may wait
  up to a second for it. Nobody waits for a client whose socket is full, or whose queries average
  over 10 µs a descriptor. Any client is disconnected once it's over 50,000 changes behind.
- A last line with no newline isn't run, since its sender may have crashed partway through it.
- A line may end in CR LF. A blank line is a `bad_command`.
- Registrations and watchers are each numbered from 1, and again from 1 after a restart. Two equal
  descriptors are two registrations, and two equal queries are two watchers.
- Replies come in the order of their commands, and each watcher's notices in the order of the
  changes. There's no order between two watchers' notices.
- A reply comes after the notices of all that happened before its command, and after any earlier
  `synced`. There's one exception. A client with over 64 KB of commands waiting, which has been sent
  nothing for 0.4 s, has the next one run at once, since only a write would show that it has
  crashed.
- A watcher that's behind is still told of a service that came and went meanwhile.
- A client whose connection ends should forget what it was told, and watch again. A shutdown closes
  connections without sending disappearances.
- A listing is oldest first. It has what was live both when it was asked for and when that line was
  written.
- A comparison with a missing attribute is false, and `a != b` means `not a = b`. So `region !=
  "eu"` matches a service with no region.
- A comparison between kinds, such as a text with a number, has no answer: neither it nor its `not`
  matches. A true part still decides an `or`, and a false part an `and`. `a in (b, c)` means
  `a = b or a = c`, and a name by itself means `name = true`.
- `=` and `<` on texts go by their bytes, and false is less than true. `contains`, `starts_with` and
  `like` only have an answer for texts, and ignore the case of ASCII letters.
- A query is refused if a range's low end is above its high end, or if it has a date, a dotted name
  or a control character. So is one that has `a like b` twice for the same two attributes, since
  repeating that could hold up other clients.
- A descriptor is sent on with no spaces between its parts, and with its numbers as they were
  written. Control characters, line separators and marks of direction are escaped, and half of a
  surrogate pair becomes U+FFFD.
- A number in a descriptor or a range has at most 1,000 digits on each side of its point.
