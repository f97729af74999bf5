# Reviews

## 2027-01-07, at c1de301
**No bug found.** All of this was tried on the built program:
- About 200 odd queries, descriptors and lines: range ends, numbers past 2^64 and out to 1e±1000,
  keywords as names, escapes, deep nesting, bad UTF-8 and the longest line.
- Six services that update, close and crash, beside five clients that pipeline `rewatch` and pause.
  A separate model checked the order of 3 million notices, and each client's final set.
- A `rewatch` that's run early, followed by a half-close or a crash, or sent by a stranger.
- 4,200 connections, running out of files, a restart on the same port, and 4,000 connections that
  update nonstop. Memory stayed flat over 200,000 services that came, changed and went.
- Slow readers with a backlog. From 4 KB/s up they're kept, and at 2 KB/s dropped after a minute.

Not tried: a machine that vanishes with no close.

### For the owner to decide
README.md or NOTES.md allows the first five, but each could hurt a user. Worst first:
1. **Other clients can end my registration, though I read promptly** (rules 1 and 6). A service
   registers, and sends `watch where t like "%hevc%"`. Then 200 other connections nonstop update
   descriptors that have a 4,000-letter `t`, none of which matches. In under 2 s the service gets
   `too_slow`, and its watchers get `disappeared`. With `contains "hevc"` it's kept. Likewise, one
   connection that updates nonstop ends a bare `watch` that pauses for 3 s. A service can avoid this
   by watching on a second connection, which README.md doesn't suggest.
2. **One slow client can slow every `register` and `update`** (rule 6). It has 256 queries of `where
   x=0 or x=1 … or x=99`, while 300 connections update nonstop. Another service's 256 `register`s
   take 0.02 s without it. With it, only 145 were answered in 30 s, and it was never dropped. It
   takes about 500 µs a change, so NOTES.md's "10 µs a change" only holds for each query.
3. **Anyone can shut the others out.** After 40 connections register 256 each, everyone gets `full`.
   With 4,096 silent connections, an operator's `list` isn't answered.
4. **`rewatch` can say `resumed` where the ticket has `appeared`.** With `{"n":1}` registered, send
   `watch n=1..1`, `rewatch 1 n=2..2` and `rewatch 1 n=1..1`. This is NOTES.md's first open question.
   A client that only adds on `appeared` would miss the service.
5. **`!=` silently misses a value of another kind.** `where n != 5` matches a service with no `n`,
   but not `{"n":"1"}`.
6. **Queries within the limits can take 1.6 GB,** which NOTES.md doesn't mention. It takes 39
   connections with 256 each of `where NAME in ("",1,1,…)`, with a 500-letter name and 254 ones. As
   many plain queries of that length take 200 MB. Only a hostile client would send these.

## 2027-01-07, a second review, at 9114d80
**No bug found.** This one looked where the first didn't, again on the built program:
- Machines that vanish while idle, mid-line or with a backlog. Each was dropped within NOTES.md's
  200 s, and slow/vanish.py passes.
- 300,000 mangled queries, and exponents past 2^63. Nothing panicked, and each refusal was one line.
- Against models in Python: 120,000 mangled updates, 4,000 queries over 1,000 awkward numbers, and
  4,000 of `like`, `contains` and `starts_with` over texts of up to 70 characters. All agreed.
- Worst cases for `contains`, `like` and long numbers. None took over 6 ms on one descriptor.
- Slow readers that half-close or send a bad command. They still got all of their earlier replies.
- A 20 MB line, a line sent a byte at a time, an HTTP request, IPv6, and SIGTERM while busy.
- 40,000 clients that watch, rewatch, are refused and crash. Memory and open files stayed flat.

### For the owner to decide
These go on from the six above. Neither README.md nor NOTES.md rules them out. Worst first:

7. **Ordinary use, as NOTES.md defines it, can end a prompt client's registration** (rule 1). This
   is gap 1 without a flood. A thousand services, each with a 1,000-byte `codecs` text, update once a
   second. Two connections share 300 watchers of `where codecs like "%hevc%" or id = N`, and read
   promptly. One has a registration too. Its own `update`s came to wait 40 s, and it got `too_slow`
   after 109 s, or 146 s in another run. Holding updates doesn't save it, since that still lets each
   service make one a second. With `contains`, or a 400-byte text, it keeps up.
8. **Piled-up `rewatch`es can take far more memory than gap 6.** This bears on NOTES.md's second open
   question: the limit of 256 is for each connection, and there's none for the server. Register
   10,000 services that have a 490-letter attribute. Then 300 connections each open one watcher, and
   pipeline 400 `rewatch`es with gap 6's query on that attribute. Memory went from 20 MB to 6 GB in
   160 s, and was still growing steadily when I stopped it. Nobody had been dropped, and they were
   under halfway to the limit. Only a hostile client would do this, but running out of memory would
   end every registration.
9. **A text without quotes is silently taken for an attribute.** With `{"region":"eu"}` registered,
   `watch where region = eu` finds nothing, and `watch where region != eu` reports that service.
   README.md never says that both sides of a comparison may be attributes.
10. **A 60 s network outage ends a service that also watches,** if a notice was sent to it as the
    outage began. It's still listed 35 s after the network is back, and is then dropped, at about
    100 s. It outlasts a 45 s outage, and a service that doesn't watch outlasted one of 70 s.
    NOTES.md's "100 to 200 seconds" could be read as the outage that any service survives.
