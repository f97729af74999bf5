# Reviews

## 2027-01-07, at c1de301
**No bug found.** All of this was tried on the built program:
- About 200 odd queries, descriptors and lines: range ends, numbers past 2^64 and out to 1e±1000,
  keywords as names, escapes, deep nesting, bad UTF-8 and the longest line.
- Six services that update, close and crash, beside five clients that pipeline `rewatch` and pause.
  A separate model checked the order of 3 million notices, and each client's final set.
- A `rewatch` that's run early, followed by a half-close or a crash, or sent by a stranger.
- 4,200 connections, running out of files, a restart on the same port, and 4,000 connections that
  update nonstop. Memory stayed flat over 200,000 services that came, changed and went.
- Slow readers with a backlog. From 4 KB/s up they're kept, and at 2 KB/s dropped after a minute.

Not tried: a machine that vanishes with no close.

### For the owner to decide
README.md or NOTES.md allows the first five, but each could hurt a user. Worst first:
1. **Other clients can end my registration, though I read promptly** (rules 1 and 6). A service
   registers, and sends `watch where t like "%hevc%"`. Then 200 other connections nonstop update
   descriptors that have a 4,000-letter `t`, none of which matches. In under 2 s the service gets
   `too_slow`, and its watchers get `disappeared`. With `contains "hevc"` it's kept. Likewise, one
   connection that updates nonstop ends a bare `watch` that pauses for 3 s. A service can avoid this
   by watching on a second connection, which README.md doesn't suggest.
2. **One slow client can slow every `register` and `update`** (rule 6). It has 256 queries of `where
   x=0 or x=1 … or x=99`, while 300 connections update nonstop. Another service's 256 `register`s
   take 0.02 s without it. With it, only 145 were answered in 30 s, and it was never dropped. It
   takes about 500 µs a change, so NOTES.md's "10 µs a change" only holds for each query.
3. **Anyone can shut the others out.** After 40 connections register 256 each, everyone gets `full`.
   With 4,096 silent connections, an operator's `list` isn't answered.
4. **`rewatch` can say `resumed` where the ticket has `appeared`.** With `{"n":1}` registered, send
   `watch n=1..1`, `rewatch 1 n=2..2` and `rewatch 1 n=1..1`. This is NOTES.md's first open question.
   A client that only adds on `appeared` would miss the service.
5. **`!=` silently misses a value of another kind.** `where n != 5` matches a service with no `n`,
   but not `{"n":"1"}`.
6. **Queries within the limits can take 1.6 GB,** which NOTES.md doesn't mention. It takes 39
   connections with 256 each of `where NAME in ("",1,1,…)`, with a 500-letter name and 254 ones. As
   many plain queries of that length take 200 MB. Only a hostile client would send these.
