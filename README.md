# Deferred Response Assembler

`deferred` sends a JSON result in installments, with numbered placeholders for its slow parts. It also reads such a stream back, to show the result at any point, when each section became usable, and which part kept it waiting. Given the queries behind the parts, it traces each wait back to them.

## Running it
Build it, and encode the example result with its plan:

    stet build -o tmp/deferred
    tmp/deferred encode examples/home.json examples/home.plan.json > tmp/stream

Then read the stream back:

    $ tmp/deferred report tmp/stream
    section                  0 to 400 ms            status              why
    whole response           ............=========  usable at 240 ms    waited for /feed/1 (#2)
    /header                  ..===================  usable at 40 ms     waited for /header/user (#1)
    /feed                    ............=========  usable at 240 ms    waited for /feed/1 (#2)
    /sidebar                 ......===============  usable at 120 ms    waited for /sidebar/trending (#3)
    /sidebar/ads (optional)  ....................x  replaced at 400 ms  /sidebar/ads/banner (#4) failed: timed out

    $ tmp/deferred assemble tmp/stream --at 100
    {"header":{"logo":"Acme","user":"Ada"},"feed":["Launch day",{"$more":2}],"sidebar":{"trending":{"$wait":3},"ads":{"banner":{"$wait":4}}}}

Both commands read standard input if no file is named. They show the end of the stream, or the point given by `--at MS` or `--chunks N`. `assemble --pretty` indents its JSON.

In a report's bars, `.` is waiting, `=` is usable and `x` is replaced. A section is usable once it has everything in it, apart from the optional sections inside it.

In an assembled result, `{"$wait":3}` is a value that hasn't come, `{"$more":2}` is the rest of a list, and `{"$error":"…","part":"/…"}` is what a failure put in place of its section. Your own names are printed unchanged, so if your data has such names too, the report tells them apart.

With no failures, the final result is the original, with its members in the same order and its numbers spelled the same. Only whitespace and the spelling of string escapes may differ.

| Exit code | Meaning |
|-|-|
| 0 | Done, though optional sections may have failed |
| 1 | The result, plan or stream was refused, and nothing was printed |
| 2 | A wrong command line, or input or output failed |
| 3 | The stream was cut short. What had arrived is shown |
| 4 | The whole response had failed by the point that's shown |
| 141 | The output's pipe was closed, as by `head` |

## The plan
A plan is a JSON object that names parts of the result by JSON Pointer, such as `/feed/0`, or `""` for all of it. See [examples/home.plan.json](examples/home.plan.json). A part that it doesn't name is ready at once.

| Field | Meaning |
|-|-|
| `"ready": 120` | When the part is ready, in whole milliseconds after the request |
| `"error": "timed out"` | The part fails at that time instead |
| `"query": "posts"` | `ready` counts from that query's end. If the query fails, the part fails at that moment with that message, whatever its own `ready` and `error` |
| `"stream": true` | This list's items are sent one at a time, in order |
| `"section": "required"` | The part gets a line in the report. Top-level parts always do |
| `"section": "optional"` | The same, and nothing around it waits for it. A failure replaces the nearest such section, or else the whole response |

### Stars
On a list, the step `*` means every item, as in `/feed/*/likes`. Items that lack the rest of the pointer are passed over. On an object, `*` is an ordinary name.

An entry that reaches no part at all is refused, unless the first step of its pointer that finds nothing anywhere is a `*` or a `0` that met an empty list. Then it does nothing, though its fields and its query are still checked. So a plan with `/feed/*/likes` or `/feed/0` also serves an empty feed. One with `/feed/1` doesn't, and `/feed/*/lieks` is refused once the feed has an item.

Entries that reach the same part are merged field by field. If two give the same field, even as 0 or false, the winner is the one with an index at the first step where their pointers differ. So `/grid/0/*` beats `/grid/*/1`.

### Queries
The member `queries` says how long each query takes, and what it waits for. This is [examples/home.queries.json](examples/home.queries.json):

    {
      "queries": {
        "auth": {"takes": 40},
        "posts": {"after": ["auth"], "takes": 200},
        "bids": {"after": ["auth"], "takes": 50, "error": "timed out"},
        "banner": {"after": ["bids"], "takes": 10}
      },
      "/header/user": {"query": "auth"},
      "/feed": {"query": "posts"},
      "/feed/*": {"query": "posts"},
      "/sidebar/trending": {"ready": 120},
      "/sidebar/ads": {"section": "optional"},
      "/sidebar/ads/banner": {"query": "banner"}
    }

- `"queries": null` counts as left out.
- A name is made of ASCII letters, digits, `_` and `-`. Queries come in any order.
- A query starts when all in its `after` have ended, or at 0 if it has none. It ends `takes` milliseconds later, or fails then if it has an `error`.
- If any in its `after` fails, it's skipped: it fails at the earliest such failure's time, with that message. On a tie, the first in `after` counts.
- An unknown query, a name twice in one `after` and a circle of queries are refused, even if no part uses them.

Name a feed's query on `/feed` itself too, as the example does, and not just on `/feed/*`. A server can't know how many items there are until that query ends, but a star only times the items. With the star alone, a feed that's empty, or whose items are all optional, is "usable at 0 ms", and an empty one hides that its query failed.

### Deadlines
A query may have a deadline, in whole milliseconds after the request, 0 or more. `null` means none, and a part can't have one.

    "bids": {"after": ["auth"], "takes": 9000, "deadline": 300}

- A query that hasn't ended by its deadline fails at that moment with `deadline passed`, even if its own `error` would have come later. If it's still waiting for another query then, it never starts.
- One that ends, fails or is skipped at or before its deadline isn't affected.
- It's a failure like any other, for the parts that the query feeds and the queries that wait for it.

## Explaining each wait
`explain` takes the same input as `encode`. It has the sections, times and exit code of the report on that stream, and puts each part after the chain of queries that led to it:

    $ tmp/deferred explain examples/home.json examples/home.queries.json
    whole response: usable at 240 ms
      auth 0-40 > posts 40-240 > /feed
    /header: usable at 40 ms
      auth 0-40 > /header/user
    /feed: usable at 240 ms
      auth 0-40 > posts 40-240 > /feed
    /sidebar: usable at 120 ms
      /sidebar/trending
    /sidebar/ads (optional): replaced at 90 ms: timed out
      auth 0-40 > bids 40-90 failed > banner skipped > /sidebar/ads/banner

Before each query stands the one in its `after` that ended last (the first listed, on a tie), or, if it was skipped, the one whose failure it took. Under one status, parts with the same query share a line, as in `/feed/0 and 2 more`.

A query that its deadline cut short is shown as in `auth 0-40 > bids 40-300 failed > /ads`. One that was still waiting has no start, as in `auth 0-500 > bids failed at 300 > /ads`. Before it stands the one in its `after` that ends or fails last (the first listed, on a tie), with its real times, though they pass the deadline.

## The stream
Each chunk is one line of JSON, with its time and the placeholder that it's for. Number 0 is the whole response. This is the example's stream:

    {"at":0,"id":0,"value":{"header":{"$section":{"logo":"Acme","user":{"$wait":1}}},"feed":{"$section":{"$list":2}},"sidebar":{"$section":{"trending":{"$wait":3},"ads":{"$optional":{"banner":{"$wait":4}}}}}}}
    {"at":40,"id":1,"value":"Ada"}
    {"at":80,"id":2,"add":"Launch day"}
    {"at":120,"id":3,"value":["rockets"]}
    {"at":240,"id":2,"add":"Hiring"}
    {"at":240,"id":2,"add":"Roadmap"}
    {"at":240,"id":2,"end":true,"count":3}
    {"at":400,"id":4,"error":"timed out"}

- `{"$wait":N}` is settled by a `value` or an `error`. `{"$list":N}` takes any number of `add` chunks, and is settled by an `end` or an `error`.
- An `end` has the `count` of its list's `add` chunks, even 0. A stream is refused, with the line's number, if a `count` differs from the additions that its list had, isn't a whole number of 0 or more, or is on any other chunk. An `end` with no `count` is read unchecked, so that older streams still open.
- `{"$section":…}` and `{"$optional":…}` mark sections. A name of your own that begins with `$` is sent with a second `$`.
- Times never go back. A placeholder stands in just one place, even if one query feeds several, and appears there before any chunk for it.

## Limits
A stream from `encode` that has lost or repeated any one line never gets exit code 0. But it has no checksum, so lines that are swapped, altered or taken from another response may pass unnoticed.

A result may nest 1,000 levels deep, and a stream 5,000, counting its sections and placeholders. A result, a plan and each chunk have to be under 1 GiB, and `encode` refuses a result that would need a longer chunk. No time, whether given or added up, may pass 9,223,372,036,854,775,807 ms, but a `takes` that a deadline cuts short is never too late. An object can't repeat a name, and a result that does is refused with that member's pointer, such as `/feed/1/title`. A name can't hold half a surrogate pair. Input is read whole before anything is printed, and `encode` doesn't pause between chunks: a 64 MB result with a million slow parts takes about 4 seconds and up to 2 GB for each command. Memory follows the number of parts, so an 8 MB list of four million sections takes about as much. A report gives each section all of its reasons in full, and can be far larger than its stream if many sections share them. A section keeps no reason that isn't printed, so a failure among 20,000 missing parts inside 2,000 nested sections takes 42 MB to report. `explain` repeats chains in the same way. It takes about as long as `encode` and `report` together: a tenth of a second for a chain of 100,000 queries, and a second for a star over 300,000 items.

## What's proved and what's tested
The proofs begin once a result, a plan or a chunk has been parsed. They hold for every input, but they don't rule out a crash or a hang. Proved:

**Taking in a stream** (src/assembly.stet, src/response.stet, src/stream.stet)
- A chunk is accepted exactly when it's in order of time, suits a placeholder that's still open, has the right `count` if it has one, isn't too deep, and has only new placeholders in it, each once. So nothing is settled twice, and no placeholder contains itself, however indirectly. No chunk changes what arrived before it.
- If a chunk isn't accepted, the whole stream is refused. So is one with a line that can't be parsed, unless that's taken for half a chunk.
- Every accepted chunk ends up in its placeholder's place, with its own time. No failure is lost or invented.
- A response's JSON has each of its parts in its place, with a marker for each that's missing or has failed.

**Failures** (src/failures.stet)
- A failure replaces the nearest optional section around it, or else the whole response, and everything else stays as it is. Of several, the first to arrive is shown.

**Sections** (src/timeline.stet, with its terms defined in src/usability.stet)
- Every section that has arrived is listed, in document order.
- A section is called usable at just those times when it has arrived with all of its content outside optional sections, and no failure has replaced it or something around it.
- Once a section is usable, its wait is blamed on the last to arrive of the parts that it needed. A part isn't blamed if it came at the same moment as the part around it, or just as the item ahead of it was added to a streamed list.
- A section that became usable after a wait always has a part to blame. One that's still waiting names just the parts that it lacks.

**From a result to chunks and back** (src/round_trip.stet, with its terms defined in src/outline.stet)
- Every chunk that `encode` makes is accepted, even for the deepest result, and together they settle every placeholder. Each streamed list ends with its number of items.
- If any one of those chunks is lost, or is repeated anywhere, then a chunk is refused or a placeholder is left unsettled.
- Each part, or its failure, arrives as soon as it's ready and the part around it has arrived. An item of a streamed list also waits for the items ahead of it, except optional ones. Nothing inside a failing part arrives.
- With no failures, the assembled JSON is the parsed result's, with the same values and names in the same order.

**Queries** (src/schedule.stet, src/plan.stet)
- Queries that wait for each other in a circle, however indirectly, are refused, and no query starts before all that it waits for have ended.
- Each query starts, and ends or fails, at the times given under Queries and Deadlines above.
- No query runs past its deadline, or starts after it. Its failure may be sent later, since a part still waits for the part around it and the streamed items ahead of it.
- If every query would meet its deadline anyway, the deadlines change no query's times or message.
- A query's chain begins at 0, ends with that query and has no gap. Each query in it starts, or is skipped, just as the one before it ends or fails, unless it has already failed at its own deadline. The one before it is chosen as described under Explaining each wait, so no slower query is hidden, except behind the failure that a skipped query took.
- Once the entries that reach a part have been found and ranked, each field comes from the highest that gives it. The part's time and error then follow from those fields and its query, as the plan's table above says.

That a line is short enough to be read back is checked each time that one is written.

Only tested:
- Writing a chunk as a line and parsing it again, and refusing a `count` that's malformed or on the wrong chunk. The round trip is proved for the chunks, and not for the bytes between them.
- That parsing a result keeps its numbers and strings, and that a plan's pointers and the default for top-level sections reach the right parts.
- That a good plan is accepted. The proofs about times and streams speak only of plans that are.
- That a plan with queries and stars gives the same stream as one that spells out each part's time and error. Reading the queries and their deadlines isn't proved, and nor is finding and ranking the entries that reach each part.
- That deadlines which are all met leave the whole stream as it was. The proof stops at the queries' outcomes, and at timing each part from those.
- Which entries that reach no part are accepted, and that they do nothing.
- What `explain` prints: which query it finds for each part, whether it calls a query `skipped` or `failed at` its deadline, that a chain keeps any 0 ms queries at its start, which parts share a line, and the wording.
- Splitting a stream into lines, stopping at `--at` or `--chunks`, noticing that it's cut short, telling half a chunk from a malformed one, and the exit codes.
- That the commands put the proved steps together, as when `assemble` replaces the failed sections before it prints.
- That the pointer which names a section, or a part that's blamed, is spelled right.
- That `encode` sends failures that tie in document order, and that a section's reasons are listed once each and in that order.
- That sections keep no more reasons than the report prints. Memory itself is only measured by hand.
- The report's text and bars, the text of the markers for what's missing or has failed, `--pretty`, and the reason that's given for a refusal.

The tests compare 1,000 random pages with one separate model, and 600 random streams that other senders might write with another, at points all along the stream. A third writes out and explains 2,000 random plans with queries and stars, with and without deadlines, and judges each again with an entry that may reach nothing. The tests also lose and repeat each line of 300 random streams, cut good and damaged chunks at every byte, and run wide and deep inputs, long chains of queries and the longest chunk through the built program.
