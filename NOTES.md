# Notes

## Open questions
None.

## Rules that must always hold
1. No placeholder is settled twice, and nothing is added to a list that has ended.
2. A stream in which a placeholder contains itself, however indirectly, is refused.
3. A failure replaces the nearest optional section around it and nothing else. If there's none, it replaces the whole response.
4. With no failures, I get back exactly the result that I put in.
5. No part is sent before it's ready, or later than it has to be.
6. A section is never called usable while it lacks something that it needs, and a part that's blamed did keep it waiting.
7. Queries that wait for each other in a circle, however indirectly, are refused, and no query starts before all that it waits for have ended.
8. A plan with queries and stars gives exactly the stream of that plan written out with plain pointers, times and errors.
9. Every chain begins at 0 and has no gap: each query in it that ran starts just as the one before it ends.
10. No query runs past its deadline.
11. If every deadline is met, the stream is exactly that of the plan without them.
12. A stream from `encode` that has lost or repeated any one line never gets exit code 0.
13. A saved stream that was accepted before ends had a `count` still gives the same result and report.

## Other rules
- Of several failures in one section, the first to arrive is shown. `encode` sends those that tie in document order.
- A part's failure is sent no sooner than the part around it. Nothing inside a failed part is sent.
- A section that's replaced at the same moment as its last part arrives was never usable.
- Parts that tie for last are all blamed. One that came at the same moment as the part around it, or as the list item before it, isn't, since it couldn't have come sooner.
- A section inside a part that hasn't arrived isn't in the report, since the stream hasn't told of it yet.
- In a report, a section's name that's over 100 characters, counting " (optional)", gets a line to itself above its bar.
- With both `--at` and `--chunks`, the earlier point counts. The chunks after the point are still checked, and a stream that's cut short after it still exits with 3.
- If the whole response has failed and the stream is also cut short, the exit code is 4.
- A stream may have blank lines and CR LF. Half a chunk at the very end means that it was cut short, unless everything was already settled, in which case it's refused. So is a last line that no more bytes could make into a JSON object.
- A `count` is spelled in digits, as `at` and `id` are, so `3.0` is refused. So is `null`, which in a stream doesn't count as left out.
- Of several repeated members, the first repeat in the text is named. A result's and a chunk's get their whole pointer, which for a chunk is into its line, as in `/value/title`. A plan's is named as a bad field is, as in `queries.auth`. A name with half a surrogate pair is given by its byte, as a syntax error is.
- A whole entry, a whole query or a name in `after` can't be `null`, as a field can.
- A plan is refused if an entry marks the whole response as a section. An entry that loses every field in a merge has still reached its part, and its query still has to exist.
- That a streamed part is a list, and that its time isn't too late, are judged after its entries are merged.
- A time that never comes isn't too late, so a skipped query's `takes` isn't added to anything, and nor is the `ready` of a part whose query fails, or of an entry that reaches no part.
- A part with its own `error`, whose query ends well, fails `ready` after that end. No query in its chain is shown as failed.
- A query whose wait ends just at its deadline does start. Unless it takes 0 ms, it fails at once, as in `bids 40-40 failed`.

### Settled by the owner
- A section is usable once it has arrived with everything inside it, apart from optional sections inside it. A streamed list has to have ended. For a list to be usable with just its first items, mark the later ones optional.
- A placeholder stands in one place. A second mention is refused even if it makes no circle, so two places that one query feeds don't share a placeholder.
- A part that's marked optional encloses itself. If it fails, it alone is replaced.
- A part that's ready before the part around it travels with that part. In the same way, a list addition waits for the items before it, except for an optional one, whose place is held by a placeholder.
- A failure doesn't stop the stream. The other parts are still sent, so a whole stream settles every placeholder, and one that was cut short can be told from it.
- A stream isn't shown while it's still arriving. It's read to its end first, so that a bad one prints nothing, and `encode` doesn't pause between chunks.
- The assembled JSON doesn't tell its markers from my own data. My own `{"$error":"x","part":"/a"}` prints just as a failed optional section does, also with exit code 0. Escaping such names would break rule 4.
- A section that was replaced while it waited names only the failure. To see what it was waiting for, use `--at` with an earlier time.
- A list item's failure waits for the items before it, unless the item is optional. So one that fails at 10 ms, behind one that's ready at 500, is reported at 500.
- A report repeats a reason for every section that has it. So a 10 KB error that replaces 20,000 sections gives 200 MB.
- Past the last chunk, `--at` shows the end of the stream, so a report's bars stop at that chunk's time.
- One item can't opt out of a star's `query`, `error` or `section`. It can only give another, since a field that's `null` counts as left out.
- A part doesn't take the query of the part around it. Its `ready` counts from the request, and `explain` gives it no chain, unless an entry that reaches it names a query.
- An entry that reaches no part is accepted, and does nothing, if the first step of its pointer that finds nothing anywhere is a `*` or a `0` that met an empty list. So one plan also serves an empty feed. Its fields and its query are still checked, and any other entry that reaches no part is refused.
- A query whose deadline passes while it's still waiting is shown as in `slow 0-5000 > bids failed at 300 > /ads`. It has no start, since by rule 7 it never ran. The query before it keeps its real times, though they pass the deadline, so that the chain begins at 0 (rule 9).
- A query that's named only on a feed's items doesn't time the feed itself. So an empty feed is usable at once, even if that query fails, and so is a feed whose items are all optional. A misspelling behind a `*` or `0` passes while the feed is empty.
- A missed deadline is sent no sooner than the part around it, like any failure, so it may be reported long after the deadline.
- If a part ties with the part around it, `explain` shows only the outer one's chain.
- `explain` repeats chains, so 5,000 queries in a chain that each feed a section give 210 MB. A 1 MB `error` on a list and its 300,000 items may take `encode` 17 seconds.
- Lines that are swapped, or spliced from two responses of the same shape, may assemble with exit code 0.
- A bar has no `=` if its section was usable only between two cells. The words beside it still say so.
- A bad field's pointer is cut after 100 characters in a refusal.
