# Notes

## Rules that must always hold
1. No placeholder is settled twice, and nothing is added to a list that has ended.
2. A stream in which a placeholder contains itself, however indirectly, is refused.
3. A failure replaces the nearest optional section around it and nothing else. If there's none, it replaces the whole response.
4. With no failures, I get back exactly the result that I put in.
5. No part is sent before it's ready, or later than it has to be.
6. A section is never called usable while it lacks something that it needs, and a part that's blamed did keep it waiting.
7. Queries that wait for each other in a circle, however indirectly, are refused, and no query starts before all that it waits for have ended.
8. A plan with queries and stars gives exactly the stream of that plan written out with plain pointers, times and errors.
9. Every chain begins at 0 and has no gap: each query in it that ran starts just as the one before it ends.
10. No query runs past its deadline.
11. If every deadline is met, the stream is exactly that of the plan without them.
12. A stream from `encode` that has lost or repeated any one line never gets exit code 0.
13. An `end` with no `count` is accepted, and gives the same result and report as one with the right `count`.

## Other rules
These are the ones that neither SPEC.md nor README.md gives.

### Plans
- A field that's `null` counts as left out, so one item can't opt out of a star's `query`, `error` or `section`, and can only give another. A whole entry, a whole query or a name in `after` can't be `null`.
- A plan is refused if an entry marks the whole response as a section.
- An entry that loses every field in a merge has still reached its part, and its query still has to exist.
- That a streamed part is a list, and that its time isn't too late, are judged after its entries are merged.
- A time that never comes isn't too late, so a skipped query's `takes` isn't added to anything, and nor is the `ready` of a part whose query fails, or of an entry that reaches no part.

### Queries
- A part doesn't take the query of the part around it. Its `ready` counts from the request, and `explain` gives it no chain, unless an entry that reaches it names a query.
- A part with its own `error`, whose query ends well, fails `ready` after that end. No query in its chain is shown as failed.
- A query whose wait ends just at its deadline does start. Unless it takes 0 ms, it fails at once, as in `bids 40-40 failed`.

### Sending
- A part, or its failure, is sent no sooner than the part around it, and a part that's ready first travels with that part. An item of a streamed list, or its failure, also waits for the items before it, except for optional ones, whose places are held by placeholders. So a failure, even a missed deadline, may be reported long after it happened: an item that fails at 10 ms, behind one that's ready at 500, is reported at 500.
- A failure doesn't stop the stream. Nothing inside the failed part is sent, but the other parts are, so a whole stream settles every placeholder, and one that was cut short can be told from it.

### Reading a stream
- A stream may have blank lines and CR LF. Half a chunk at the very end means that it was cut short, unless everything was already settled, in which case it's refused. So is a last line that no more bytes could make into a JSON object.
- A `count` is spelled in digits, as `at` and `id` are, so `3.0` is refused. So is `null`, which in a stream doesn't count as left out.
- With both `--at` and `--chunks`, the earlier point counts. The chunks after the point are still checked, and a stream that's cut short after it still exits with 3.
- Past the last chunk, `--at` shows the end of the stream, so a report's bars stop at that chunk's time.
- If the whole response has failed and the stream is also cut short, the exit code is 4.

### Sections
- A streamed list has to have ended before its section is usable. For a list to be usable with just its first items, mark the later ones optional.
- A part that's marked optional encloses itself. If it fails, it alone is replaced.
- Of several failures in one section, the first to arrive is shown. `encode` sends those that tie in document order.
- A section that's replaced before its last part arrives, or at that same moment, was never usable, and names only the failure. To see what it was waiting for, use `--at` with an earlier time.
- Parts that tie for last are all blamed. One that came at the same moment as the part around it, or as the list item before it, isn't, since it couldn't have come sooner. So `explain` doesn't show its chain either.

### The report
- A section inside a part that hasn't arrived isn't in the report, since the stream hasn't told of it yet.
- A section's name that's over 100 characters, counting " (optional)", gets a line to itself above its bar.
- A bar has no `=` if its section was usable only between two cells. The words beside it still say so.

### Refusals
- Of several repeated members, the first repeat in the text is named. A chunk's pointer is into its line, as in `/value/title`. A plan's repeat is named as a bad field is, as in `queries.auth`.
- A name with half a surrogate pair is given by its byte, as a syntax error is.
- A bad field's pointer is cut after 100 characters, but a repeated member's is given whole.
