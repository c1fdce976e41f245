# Deferred Response Assembler

A page that's built from one JSON response has to wait for its slowest query, even if most of it was ready long before. Sending the response in installments lets each section of the page appear as soon as its own data has come.

`deferred` is a command that does this for a saved response, so that you can see what it would gain. You give it the response, which is called the *result*, and a *plan* that says when each part is ready. It writes a *stream* of chunks, in which a numbered placeholder stands for each slow part until that part is sent. It also reads such a stream back, to show the result at any moment, when each section became usable, and which part kept it waiting.

## A first example
The result in [examples/home.json](examples/home.json) is a home page:

    {
      "header": {"logo": "Acme", "user": "Ada"},
      "feed": ["Launch day", "Hiring", "Roadmap"],
      "sidebar": {"trending": ["rockets"], "ads": {"banner": "Buy anvils"}}
    }

Its plan, [examples/home.plan.json](examples/home.plan.json), gives each slow part's time in milliseconds. The feed is sent an item at a time. The ads are optional, and their banner fails:

    {
      "/header/user": {"ready": 40},
      "/feed": {"stream": true},
      "/feed/0": {"ready": 80},
      "/feed/1": {"ready": 240},
      "/feed/2": {"ready": 100},
      "/sidebar/trending": {"ready": 120},
      "/sidebar/ads": {"section": "optional"},
      "/sidebar/ads/banner": {"ready": 400, "error": "timed out"}
    }

From the top of this project, build the program and encode the result:

    $ stet build -o tmp/deferred
    $ tmp/deferred encode examples/home.json examples/home.plan.json > tmp/stream

The stream's first chunk has all that's ready at once, and the later ones fill in its placeholders:

    $ cat tmp/stream
    {"at":0,"id":0,"value":{"header":{"$section":{"logo":"Acme","user":{"$wait":1}}},"feed":{"$section":{"$list":2}},"sidebar":{"$section":{"trending":{"$wait":3},"ads":{"$optional":{"banner":{"$wait":4}}}}}}}
    {"at":40,"id":1,"value":"Ada"}
    {"at":80,"id":2,"add":"Launch day"}
    {"at":120,"id":3,"value":["rockets"]}
    {"at":240,"id":2,"add":"Hiring"}
    {"at":240,"id":2,"add":"Roadmap"}
    {"at":240,"id":2,"end":true,"count":3}
    {"at":400,"id":4,"error":"timed out"}

The report shows when each section became usable, and why it took that long:

    $ tmp/deferred report tmp/stream
    section                  0 to 400 ms            status              why
    whole response           ............=========  usable at 240 ms    waited for /feed/1 (#2)
    /header                  ..===================  usable at 40 ms     waited for /header/user (#1)
    /feed                    ............=========  usable at 240 ms    waited for /feed/1 (#2)
    /sidebar                 ......===============  usable at 120 ms    waited for /sidebar/trending (#3)
    /sidebar/ads (optional)  ....................x  replaced at 400 ms  /sidebar/ads/banner (#4) failed: timed out

In its bars, `.` is waiting, `=` is usable and `x` is replaced. A section is usable once it has everything in it, apart from the optional sections inside it. So the header can be shown 200 ms before the feed, and the failed banner costs only the ads.

You can also see what a reader would have at any moment:

    $ tmp/deferred assemble tmp/stream --at 100
    {"header":{"logo":"Acme","user":"Ada"},"feed":["Launch day",{"$more":2}],"sidebar":{"trending":{"$wait":3},"ads":{"banner":{"$wait":4}}}}

In an assembled result, `{"$wait":3}` is a value that hasn't come, `{"$more":2}` is the rest of a list, and `{"$error":"…","part":"/…"}` is what a failure put in place of its section. Your own names are printed unchanged, so if your data has such names too, only the report tells them apart.

With no failures, the final result is the original, with its members in the same order and its numbers spelled the same. Only whitespace and the spelling of string escapes may differ.

## Commands
| Command | What it does |
|-|-|
| `encode RESULT PLAN` | It writes the result as a stream. |
| `assemble [STREAM]` | It shows the result that a stream has built up. `--pretty` indents the JSON. |
| `report [STREAM]` | It shows when each section became usable, and which part it waited for. |
| `explain RESULT PLAN` | It traces each wait back to the queries behind it. |

`assemble` and `report` read standard input if no file is named. They show the end of the stream, or the point given by `--at MS` or `--chunks N`. Every command reads its input whole before it prints anything, and `encode` doesn't pause between chunks.

| Exit code | Meaning |
|-|-|
| 0 | Done, though optional sections may have failed |
| 1 | The result, plan or stream was refused, and nothing was printed |
| 2 | A wrong command line, or input or output failed |
| 3 | The stream was cut short. What had arrived is shown |
| 4 | The whole response had failed by the point that's shown |
| 141 | The output's pipe was closed, as by `head` |

## The plan
A plan is a JSON object that names parts of the result by JSON Pointer, such as `/feed/0`, or `""` for all of it. A part that it doesn't name is ready at once.

| Field | Meaning |
|-|-|
| `"ready": 120` | When the part is ready, in whole milliseconds after the request |
| `"error": "timed out"` | The part fails at that time instead |
| `"query": "posts"` | `ready` counts from that query's end. If the query fails, the part fails at that moment with that message, whatever its own `ready` and `error` |
| `"stream": true` | This list's items are sent one at a time, in order |
| `"section": "required"` | The part gets a line in the report. Top-level parts always do |
| `"section": "optional"` | The same, and nothing around it waits for it. A failure replaces the nearest such section, or else the whole response |

### Stars
On a list, the step `*` means every item, as in `/feed/*/likes`. Items that lack the rest of the pointer are passed over. On an object, `*` is an ordinary name.

An entry that reaches no part at all is refused, unless the first step of its pointer that finds nothing anywhere is a `*` or a `0` that met an empty list. Then it does nothing, though its fields and its query are still checked. So a plan with `/feed/*/likes` or `/feed/0` also serves an empty feed. One with `/feed/1` doesn't, and `/feed/*/lieks` is refused once the feed has an item.

Entries that reach the same part are merged field by field. If two give the same field, even as 0 or false, the winner is the one with an index at the first step where their pointers differ. So `/grid/0/*` beats `/grid/*/1`.

### Queries
The member `queries` says how long each query takes, and what it waits for. This is [examples/home.queries.json](examples/home.queries.json):

    {
      "queries": {
        "auth": {"takes": 40},
        "posts": {"after": ["auth"], "takes": 200},
        "bids": {"after": ["auth"], "takes": 50, "error": "timed out"},
        "banner": {"after": ["bids"], "takes": 10}
      },
      "/header/user": {"query": "auth"},
      "/feed": {"query": "posts"},
      "/feed/*": {"query": "posts"},
      "/sidebar/trending": {"ready": 120},
      "/sidebar/ads": {"section": "optional"},
      "/sidebar/ads/banner": {"query": "banner"}
    }

- `"queries": null` counts as left out.
- A name is made of ASCII letters, digits, `_` and `-`. Queries come in any order.
- A query starts when all in its `after` have ended, or at 0 if it has none. It ends `takes` milliseconds later, or fails then if it has an `error`.
- If any in its `after` fails, it's skipped: it fails at the earliest such failure's time, with that message. On a tie, the first in `after` counts.
- An unknown query, a name twice in one `after` and a circle of queries are refused, even if no part uses them.

Name a feed's query on `/feed` itself too, as the example does, and not just on `/feed/*`. A server can't know how many items there are until that query ends, but a star only times the items. With the star alone, a feed that's empty, or whose items are all optional, is "usable at 0 ms", and an empty one hides that its query failed.

### Deadlines
A query may have a deadline, in whole milliseconds after the request, 0 or more. `null` means none, and a part can't have one.

    "bids": {"after": ["auth"], "takes": 9000, "deadline": 300}

- A query that hasn't ended by its deadline fails at that moment with `deadline passed`, even if its own `error` would have come later. If it's still waiting for another query then, it never starts.
- One that ends, fails or is skipped at or before its deadline isn't affected.
- It's a failure like any other, for the parts that the query feeds and the queries that wait for it.

## Explaining each wait
`explain` takes the same input as `encode`. It has the sections, times and exit code of the report on that stream, and puts each part after the chain of queries that led to it:

    $ tmp/deferred explain examples/home.json examples/home.queries.json
    whole response: usable at 240 ms
      auth 0-40 > posts 40-240 > /feed
    /header: usable at 40 ms
      auth 0-40 > /header/user
    /feed: usable at 240 ms
      auth 0-40 > posts 40-240 > /feed
    /sidebar: usable at 120 ms
      /sidebar/trending
    /sidebar/ads (optional): replaced at 90 ms: timed out
      auth 0-40 > bids 40-90 failed > banner skipped > /sidebar/ads/banner

Before each query stands the one in its `after` that ended last (the first listed, on a tie), or, if it was skipped, the one whose failure it took. Under one status, parts with the same query share a line, as in `/feed/0 and 2 more`.

A query that its deadline cut short is shown as in `auth 0-40 > bids 40-300 failed > /ads`. One that was still waiting has no start, as in `auth 0-500 > bids failed at 300 > /ads`. Before it stands the one in its `after` that ends or fails last (the first listed, on a tie), with its real times, though they pass the deadline.

## The stream
Each chunk is one line of JSON, with its time and the placeholder that it's for. Number 0 is the whole response. The first example above shows a whole stream.

- `{"$wait":N}` is settled by a `value` or an `error`. `{"$list":N}` takes any number of `add` chunks, and is settled by an `end` or an `error`.
- An `end` has the `count` of its list's `add` chunks, even 0. A stream is refused, with the line's number, if a `count` differs from the additions that its list had, isn't a whole number of 0 or more, or is on any other chunk. An `end` with no `count` is read unchecked, so that older streams still open.
- `{"$section":…}` and `{"$optional":…}` mark sections. A name of your own that begins with `$` is sent with a second `$`.
- Times never go back. A placeholder stands in just one place, even if one query feeds several, and appears there before any chunk for it.

## Limits
- A result may nest 1,000 levels deep, and a stream 5,000, counting its sections and placeholders.
- A result, a plan and each chunk have to be under 1 GiB, and `encode` refuses a result that would need a longer chunk.
- No time, whether given or added up, may pass 9,223,372,036,854,775,807 ms, but a `takes` that a deadline cuts short is never too late.
- An object can't repeat a name, and a result that does is refused with that member's pointer, such as `/feed/1/title`. A name can't hold half a surrogate pair.
- A stream has no checksum. A lost or repeated line is noticed, but lines that are swapped, altered or taken from another response may pass.

### Time and memory
Memory follows the number of parts more than the size of the input. `explain` takes about as long as `encode` and `report` together. These figures were measured by hand, and are only a guide:

| Input | Command | Time | Memory |
|-|-|-|-|
| A 64 MB result with a million slow parts | `encode`, `assemble` or `report` | 2 to 3 s | 1.3 GB |
| The same | `explain` | 5 s | 1.8 GB |
| An 8 MB list of four million sections | `report` | 3 to 4 s | 2.3 GB |
| A star over 300,000 items | `explain` | 1 s | 450 MB |
| A chain of 100,000 queries | `explain` | 0.1 s | 60 MB |
| A failure among 20,000 missing parts, inside 2,000 nested sections | `report` | 0.3 s | 42 MB |

What's printed can be far larger than the input. A report gives each section all of its reasons in full, so a 10 KB error that replaces 20,000 sections gives 200 MB. `explain` repeats chains in the same way, so 5,000 queries in a chain that each feed a section give 210 MB. A long error can also be slow: one of 1 MB, on a list and its 300,000 items, may take `encode` 17 seconds.

## What's proved and what's tested
`stet prove` checks the proofs, and `stet test --scripts` runs the tests. A proof holds for every input, but it doesn't rule out a crash or a hang. The proofs begin once a result, a plan or a chunk has been parsed, and those about times and streams speak only of plans that are accepted.

The table has a row for each of the rules that must always hold, numbered as in [NOTES.md](NOTES.md). Each file that it names is in src/.

| Rule | What's proved | What's only tested |
|-|-|-|
| 1. Nothing is settled twice. | A chunk is accepted only for a placeholder that's still open, and changes nothing that arrived before it. If one isn't accepted, the whole stream is refused (assembly.stet, stream.stet). | Splitting the stream into lines. |
| 2. A circular stream is refused. | An accepted chunk has only new placeholders in it, each once, so none contains itself, however indirectly (assembly.stet). | The circle that the refusal spells out. |
| 3. A failure replaces the nearest optional section. | It replaces that section, or else the whole response, and everything else stays as it is. No failure is lost or invented (failures.stet, response.stet). | That `assemble` takes this step before it prints, and the marker's text. |
| 4. The result comes back exactly. | Every chunk that `encode` makes is accepted, and together they settle every placeholder. With no failures, they assemble into the parsed result, with the same values and names in the same order (round_trip.stet). | That parsing keeps numbers and strings, and that a chunk reads back from its line. |
| 5. No part is early or late. | Each part, or its failure, arrives as soon as it's ready, the part around it has arrived, and so have any streamed items ahead of it that aren't optional. Nothing inside a failing part arrives (round_trip.stet). | That the plan's pointers reach the right parts. |
| 6. "Usable" and the blame are right. | A section is called usable at just those times when it has all that it needs and hasn't been replaced. Its wait is blamed on just the last parts that held it up, and a waiting section names just those that it lacks (timeline.stet). | The report's text and bars, the spelling of its pointers, and that reasons are listed once each, in document order. |
| 7. Queries run in order. | A circle of queries is refused, and no query starts before all that it waits for have ended. Each starts, ends, fails or is skipped as described under Queries and Deadlines (schedule.stet). | Reading the queries from the plan. |
| 8. Queries and stars are only shorthand. | Once a part's entries are found and ranked, each field comes from the highest that gives it. The part's time and error follow from those fields and its query (merging.stet, timing.stet). | Finding and ranking the entries, and so the rule as a whole. |
| 9. A chain has no gap. | A chain begins at 0. Each query in it starts, or is skipped, just as the one before it ends or fails, unless its own deadline has already passed. The one before it is chosen as described under Explaining each wait (schedule.stet). | What `explain` prints: which query it finds for each part, that a chain keeps any 0 ms queries at its start, which parts share a line, and the wording. |
| 10. No query runs past its deadline. | No query ends or starts after its deadline (schedule.stet). | Reading the deadlines from the plan. |
| 11. Deadlines that are met change nothing. | They change no query's times or message (schedule.stet). | That the whole stream is then the same. |
| 12. A lost or repeated line is noticed. | If any one chunk from `encode` is lost, or is repeated anywhere, a chunk is refused or a placeholder is left unsettled (round_trip.stet). | The same for lines of text, and the exit code. |
| 13. An `end` needs no `count`. | An `end` is accepted with no `count` just as it is with the right one (assembly.stet). | That the result and the report are then the same. |

Some more is proved about reading a stream. A chunk is accepted exactly when it keeps the rules under The stream and isn't too deep. A line that can't be parsed refuses the stream, unless it's taken for half a chunk. Every accepted chunk ends up in its placeholder's place, and every section that has arrived is listed, in document order. That a line is short enough to be read back is checked each time that one is written.

Everything else is only tested. That includes which plans are accepted, stopping at `--at` or `--chunks`, noticing that a stream is cut short, the exit codes, the reasons for refusals, and how the commands put the proved steps together.

The tests compare the program with three separate models, on 1,000 random pages, 600 random streams that other senders might write, and 2,000 random plans with queries, stars and deadlines. They also lose and repeat each line of 300 streams, and cut good and damaged chunks at every byte. Those in src/commands/ run whole commands, and the scripts in test/ run the widest, deepest and longest inputs through the built program.
