# Notes

## Open questions
- **Who may list?** The spec speaks of an operator, but gives no way to tell one from a client. The
  network is private and any client can watch everything, so anyone may list. That shows them other
  clients' queries and addresses.
- **Is a half-closed connection open?** TCP can't tell one from a process that has crashed, so it
  counts as closing: what it asked for is answered, and then it ends.

## Rules that must always hold
1. My registration lasts exactly as long as my connection. It goes when I close or crash, and
   nothing that another client does removes it.
2. My watcher is told once that a matching service has appeared, and never twice.
3. My watcher is told once that such a service has gone, after it was told of it, and never while
   the service is still there.
4. A query that I open late still reports each matching service that's there, once.
5. A number matches my range exactly when it lies between the two ends, both included, and I never
   hear of a service that doesn't match my query.
6. A client that is slow or sends nonsense doesn't hold up mine, or make me miss a notice.
