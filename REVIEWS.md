# Reviews

The owner has answered all eleven questions below. Numbers 1, 3 and 8 are mended, and so is 11, apart from its shortened pointer. That and the rest stand, as NOTES.md records under "Settled by the owner".

## 2027-01-08, at 500b2b8
**No bug was found.**

### What was tried
All of it was run through the built program.
- The 16 given cases, and 20,000 random plans against a new model, which isn't committed. They mixed deadlines, ties, times near the largest, stars, empty lists, streamed lists and failures. Refusals, `explain`'s text and exit code, the stream of the plan written out, and `assemble --at` all agreed.
- Good and bad spellings of a deadline, stars over empty lists beside objects and `null`, names that look like markers, and control characters and half surrogates in the text.
- 5,000 damaged streams, one cut at every byte, one given twice, and one given as a result. Also input through links and pipes, and output to a full disk.
- A chain, a fan and a circle of 100,000 queries, stars over 300,000 items and over as many empty lists, and both sides of each limit on depth. None took over 3 seconds. The 1 GiB limit wasn't tried.

### For the owner to decide
None of these breaks a stated rule, but each could hurt a user. The worst is first.

1. **Should a lost or repeated list addition be noticed?** Pass README.md's example stream through `sed 5d`, and `assemble` prints a feed without "Hiring". With `sed 5p`, it has "Hiring" twice. Both exit with 0 and give no warning. The stream has no count or index of a list's items, so a reader can't tell.
2. **Should an empty feed hide that its query failed?** With `{"queries":{"posts":{"takes":9000,"deadline":300}},"/feed/*":{"query":"posts"}}`, the result `{"feed":[1]}` is lost at 300 ms, but `{"feed":[]}` is "usable at 0 ms", with exit code 0. The ticket asks for that, but a server can't know that a feed is empty before its query ends. Naming the query on `/feed` itself gives the failure. README.md's example names it only on `/feed/*`. A misspelling such as `/feed/*/lieks` also passes while the feed is empty.
3. **Which query should `explain` show before one that was still waiting at its deadline?** This adds to the open question in NOTES.md. Let `bids`, with a deadline of 300, wait for `slow`, which takes 5,000 ms, and for `bad`, which fails at 900. The chain is `bad 0-900 failed > bids failed at 300 > /ads`. That reads as if `bad`'s error were the cause, though it came later, and it leaves out `slow`.
4. **Should a missed deadline be sent late?** If `/ads` is ready at 5,000 ms and `/ads/bid` has a query with a deadline of 300, `explain` says "replaced at 5000 ms: deadline passed". A failure waits for the part around it, as NOTES.md says, so the stream stays open.
5. **Should `explain` show a tie between a part and the part around it?** If queries `x` and `y` both take 100 ms, and feed `/a` and `/a/b`, it shows only `x 0-100 > /a`, as NOTES.md says. Someone who then speeds up `x` gains nothing.
6. **Are these costs acceptable?** `explain` prints 210 MB for a chain of 5,000 queries that each feed a section, since it repeats chains. And if a query with a 1 MB `error` feeds both a list and, by a star, its 300,000 items, `encode` takes 17 seconds to write a 1 MB stream. With a 10 KB error, it takes 0.1.

## 2027-01-08, second review, at 9c697e9
**No bug was found.**

### What was tried
This review looked where the one above didn't. All of it was run through the built program.
- 10,000 random streams such as another sender might write, some cut short, against a new model, which isn't committed. With `--at`, `--chunks`, both or neither, it compared `assemble`, `--pretty`, the exit codes, and the report's bars, times, failures and missing parts. All agreed. It didn't compare the report's "waited for".
- 10,000 round trips of results with odd names, escapes and numbers, plain and with `--pretty`. All came back. Bad UTF-8, UTF-16 and names that differ only in their escapes were refused.
- Wrong command lines, odd file names, closed and non-blocking input and output, wide characters in the report, and the wording of about 50 refusals of plans.
- Both sides of the 1 GiB limit for a result and a plan, a chunk over it, and a 2.1 GiB stream, which took 14 seconds. A 62 MB result with a million slow parts took at most 4.3 seconds and 1.8 GB, as README.md says.
- An object with 300,000 members, as many failing items, widely spaced placeholder numbers, 4,096 overlapping star entries, 5,000 nested sections, and the deepest stream on a 512 KB stack. None was slow.

### For the owner to decide
The six questions above are still open. These are new, with the worst first.

7. **Should a stream that's spliced from two responses be noticed?** This widens question 1, and a count of items wouldn't settle it. With the plan `{"/b":{"ready":5}}`, encode `{"a":"Ada","b":"Ada mail"}` and `{"a":"Bob","b":"Bob mail"}`. Line 1 of the first and line 2 of the second assemble as `{"a":"Ada","b":"Bob mail"}`, with exit code 0. Swapping lines 5 and 6 of README.md's stream also passes, and reorders the feed.
8. **Should a plan that names a feed's first item serve an empty feed?** NOTES.md says to mark the later items optional if a list should be usable with just its first. But `{"/feed/*":{"section":"optional"},"/feed/0":{"section":"required"}}` is refused for `{"feed":[]}`: `"/feed/0" isn't in the result`. That's the ticket's rule, but its aim was one plan for new users too.
9. **Should a list end before the query for its items does?** This is question 2 for a feed that has items. With `{"queries":{"posts":{"takes":200}},"/feed":{"stream":true},"/feed/*":{"query":"posts","section":"optional"}}`, the stream for `{"feed":[1,2]}` has both placeholders and the list's end at 0 ms. So `/feed` is "usable at 0 ms", before a server could know its length.
10. **Should a bar always show that its section was usable?** For `{"a":1,"b":2,"ads":3}`, use `{"/a":{"ready":10},"/b":{"ready":400,"error":"down"},"/ads":{"ready":9000,"section":"optional"}}`. A cell is then 450 ms, so `/a` has `.xxxxxxxxxxxxxxxxxxxx` beside "usable at 10 ms". The words are right, and `--at 500` shows the `=`.
11. **Are these refusals clear enough?** A result that repeats a name gets `has a duplicate key in an object`, with no name or position. `{"queries":null}` gets `"queries": is needed`, though a plan may leave it out. And a bad field's pointer is cut after 100 characters, so entries that differ only past that can't be told apart.
