# Notes

## Rules that must always hold
1. My registration lasts exactly as long as my connection. It goes when I close or crash. While I
   keep reading, nothing that other clients do ends it. There's one limit: if I read a backlog at
   under about 4 KB a second, I may count as not reading, and be closed after 60 s.
2. My watcher is told once that a matching service has appeared, before anything else about it, and
   never twice, however often the service or my query changes.
3. My watcher is told once that such a service has gone, even if it's suspended, and nothing about
   it after that. It's never told so while the service is still there.
4. A query that I open late still reports each service that's there and matches then, once.
5. A number matches my range exactly when it lies between the two ends, both included. Of a service
   that doesn't match my query, I only hear `suspended` and `disappeared`, and only if it once
   matched the query that my watcher had then.
6. A client that is slow, has costly queries or sends nonsense doesn't hold up mine.
7. If I add a service on `appeared` or `resumed`, replace it on `changed`, and remove it on
   `suspended` or `disappeared`, then once I've caught up I hold exactly the live services that
   match my latest query, with their current descriptors.
8. Only my own connection can change my registration, or my query.
9. Once watchers have caught up, memory doesn't grow with the number of past updates, or of services
   that have gone.
10. My watcher never misses a notice unawares: I get the notice, or `dropped`, or my connection
    ends. The rules above about its notices hold until then.

## Other rules
README.md has the protocol and its limits. These are the rules that it leaves out.

### Lines and replies
- A line may end in CR LF. A blank line is a `bad_command`.
- Registrations and watchers are each numbered from 1, and again from 1 after a restart. Two equal
  descriptors are two registrations, and two equal queries are two watchers.
- Replies come in the order of their commands, each after the notices of all that happened before
  its command, and after any earlier `synced`. Each watcher's notices come in the order of the
  changes, and there's no order between two watchers' notices. There are two special cases:
  - A client with over 64 KB of commands waiting, which has been sent nothing for 0.4 s, has the
    next one run early, since only a write would show that it has crashed. If that's a `rewatch`,
    its `watching` may come ahead of the old query's last notices.
  - `dropped W` comes after the `end` of a listing that's being written, and after the `watching` of
    each command that has been run for W. It takes the place of any `synced` that W was still owed.
- Anyone may list, which shows them other clients' queries and addresses. A listing has what was
  live both when it was asked for and when that line was written, with each descriptor and query as
  it is when its line is written.

### How a connection ends
- A half-close counts as closing, since TCP can't tell it from a crash. What the client asked for is
  answered, and then its connection ends. A last line with no newline isn't run, since its sender
  may have crashed partway through it. A service has a second for its remaining answers, and then
  gets `too_slow`. Any other client gets that once its queries have run for a second with nothing to
  send.
- A service whose machine or network vanishes, so that no close arrives, is removed about 100 to 200
  seconds after its machine last answered, which an idle one is asked to do every 20 seconds. A
  shorter outage can end it too: a service that also watches outlasts one of 45 s, but one of 60 s
  can end it, if it's sent a notice as the outage begins. A client's silence alone never ends a
  connection.
- A shutdown closes connections without sending disappearances.

### Descriptors and updates
- A descriptor is sent on with no spaces between its parts, and with its numbers as they were
  written. Control characters, line separators and marks of direction are escaped, and half of a
  surrogate pair becomes U+FFFD.
- An update is judged by its result, as that would be sent on. So `8` to `8.0` alters a descriptor,
  and `"A"` to `"\u0041"` doesn't. Escaping can make a registered descriptor over 4,096 bytes, and
  then even `update R {}` gets `bad_descriptor`.
- A number in a descriptor or a range has at most 1,000 digits on each side of its point.

### Queries
- A query is refused if a range's low end is above its high end, or if it has a date, a dotted name
  or a control character.
- A comparison with a missing attribute is false, and `a != b` means `not a = b`. So `region !=
  "eu"` matches a service with no region.
- A comparison between kinds, such as a text with a number, has no answer: neither it nor its `not`
  matches. A true part still decides an `or`, and a false part an `and`. `a in (b, c)` means
  `a = b or a = c`, and a name by itself means `name = true`.
- `=` and `<` on texts go by their bytes, and false is less than true. `contains`, `starts_with` and
  `like` only have an answer for texts, and ignore the case of ASCII letters.
- A `watch` or a `rewatch` starts from the services as they were when it was run, however long its
  watcher takes to get there, and a listing has the new query from then on. A `rewatch`'s query
  counts as waiting until its watcher starts on the differences, so a connection only has more than
  one waiting if its commands were run early. A `rewatch` isn't a change, so it doesn't wait for
  other clients, and puts none of them behind.

### Load
- A thousand services that each update once a second, beside 300 watchers, is ordinary use.
- Under overload, rule 6 gives way to bounded memory, and `register` and `update` wait for a client
  that isn't slow. That may not save its watchers, since each connection still makes a change a
  second. With 3,900 connections updating, or registering and leaving, nonstop, a client with 256
  plain queries keeps them. While 300 update nonstop, it adds about 30 ms to each of those commands.
- Whether a client is slow goes by the clock, over its last 64 changes or so. So a slower machine
  waits for fewer clients.
- A `register` that has been sent and not yet run doesn't save a connection from `too_slow`.
- There's no quota per address, since many services may be behind one. So 40 connections can fill
  the registry, and 4,096 silent ones shut everyone else out.

### What things cost
- Each client with the costliest queries adds 4 to 8 ms to every other client's commands, or up to
  twice that while it reads updates or compares two such queries.
- `like "%word%"` is as quick as `contains "word"`. So, nearly, is any pattern on a text that lacks
  one of its three longest words after a `%`. On a text that has them, it takes over ten times as
  long.
- The changes that a client has yet to read are kept. If 50,000 of them are updates of the largest
  descriptors, that's about 800 MB, which all such clients share.
- 300 connections that pile up the largest new queries over a full registry take about 110 MB, and
  4,000 about 1 GB.
- 4,000 connections that list a full registry at once and don't read hold everyone up for 6 s, and
  take 1.9 GB until they're disconnected.
