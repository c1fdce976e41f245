# Deferred Response Assembler

`deferred` sends a JSON result in installments, with numbered placeholders for its slow parts. It also reads such a stream back, to show the result at any point, when each section became usable, and which part kept it waiting.

## Running it
Build it, and encode the example result with its plan:

    stet build -o tmp/deferred
    tmp/deferred encode examples/home.json examples/home.plan.json > tmp/stream

Then read the stream back:

    $ tmp/deferred report tmp/stream
    section                  0 to 400 ms            status              why
    whole response           ............=========  usable at 240 ms    waited for /feed/1 (#2)
    /header                  ..===================  usable at 40 ms     waited for /header/user (#1)
    /feed                    ............=========  usable at 240 ms    waited for /feed/1 (#2)
    /sidebar                 ......===============  usable at 120 ms    waited for /sidebar/trending (#3)
    /sidebar/ads (optional)  ....................x  replaced at 400 ms  /sidebar/ads/banner (#4) failed: timed out

    $ tmp/deferred assemble tmp/stream --at 100
    {"header":{"logo":"Acme","user":"Ada"},"feed":["Launch day",{"$more":2}],"sidebar":{"trending":{"$wait":3},"ads":{"banner":{"$wait":4}}}}

Both commands read standard input if no file is named. They show the end of the stream, or the point given by `--at MS` or `--chunks N`. `assemble --pretty` indents its JSON.

In a report's bars, `.` is waiting, `=` is usable and `x` is replaced. A section is usable once it has everything in it, apart from the optional sections inside it.

In an assembled result, `{"$wait":3}` is a value that hasn't come, `{"$more":2}` is the rest of a list, and `{"$error":"…","part":"/…"}` is what a failure put in place of its section. Your own names are printed unchanged, so if your data has such names too, the report tells them apart.

With no failures, the final result is the original, with its members in the same order and its numbers spelled the same. Only whitespace and the spelling of string escapes may differ.

| Exit code | Meaning |
|-|-|
| 0 | Done, though optional sections may have failed |
| 1 | The result, plan or stream was refused, and nothing was printed |
| 2 | A wrong command line, or input or output failed |
| 3 | The stream was cut short. What had arrived is shown |
| 4 | The whole response had failed by the point that's shown |

## The plan
A plan is a JSON object that names parts of the result by JSON Pointer, such as `/feed/0`, or `""` for all of it. See [examples/home.plan.json](examples/home.plan.json). A part that it doesn't name is ready at once.

| Field | Meaning |
|-|-|
| `"ready": 120` | When the part is ready, in whole milliseconds after the request |
| `"error": "timed out"` | The part fails at that time instead |
| `"stream": true` | This list's items are sent one at a time, in order |
| `"section": "required"` | The part gets a line in the report. Top-level parts always do |
| `"section": "optional"` | The same, and nothing around it waits for it. A failure replaces the nearest such section, or else the whole response |

## The stream
Each chunk is one line of JSON, with its time and the placeholder that it's for. Number 0 is the whole response. This is the example's stream:

    {"at":0,"id":0,"value":{"header":{"$section":{"logo":"Acme","user":{"$wait":1}}},"feed":{"$section":{"$list":2}},"sidebar":{"$section":{"trending":{"$wait":3},"ads":{"$optional":{"banner":{"$wait":4}}}}}}}
    {"at":40,"id":1,"value":"Ada"}
    {"at":80,"id":2,"add":"Launch day"}
    {"at":120,"id":3,"value":["rockets"]}
    {"at":240,"id":2,"add":"Hiring"}
    {"at":240,"id":2,"add":"Roadmap"}
    {"at":240,"id":2,"end":true}
    {"at":400,"id":4,"error":"timed out"}

- `{"$wait":N}` is settled by a `value` or an `error`. `{"$list":N}` takes any number of `add` chunks, and is settled by an `end` or an `error`.
- `{"$section":…}` and `{"$optional":…}` mark sections. A name of your own that begins with `$` is sent with a second `$`.
- Times never go back. A placeholder stands in just one place, and appears there before any chunk for it.

## Limits
A result may nest 1,000 levels deep, and a stream 5,000, counting its sections and placeholders. An object can't repeat a name, and a name can't hold half a surrogate pair. Input is read whole before anything is printed: a 64 MB result with a million slow parts takes about 4 seconds and up to 2 GB for each command.

## What's proved and what's tested
Proved, for every input:
- A chunk for a settled placeholder is refused, and no chunk changes what arrived before it.
- Among the chunks that are accepted, no placeholder contains itself, however indirectly. That good chunks are accepted is only tested.
- Once the chunks are joined into a tree, a failure replaces the nearest optional section around it, or else the whole response, and everything else stays as it is. With no failures, nothing is replaced.
- The wait that's worked out for a section's content ends exactly when all of it has arrived, outside its optional sections. Waiting for the parts around it, and turning a wait into a line of the report, are only tested.

Only tested: reading plans, encoding, framing, joining the chunks, choosing the part to blame, and printing. So the whole round trip from result to result is tested and not proved. The tests compare 1,000 random pages with a separate model at every moment, cut a stream at every byte, and run wide and deep inputs through the built program.
