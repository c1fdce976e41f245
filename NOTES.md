# Notes

## Open questions
SPEC.md is a short brief. These are the answers that the program gives today.

- **When is a section usable?** Once it has arrived with everything inside it, apart from optional sections inside it. A streamed list has to have ended. For a list to be usable with just its first items, mark the later ones optional.
- **May one placeholder stand in two places?** No. A second mention is refused even if it makes no circle. A query that feeds two places is given the same time at both.
- **Does a part that's marked optional enclose itself?** Yes. If it fails, it alone is replaced.
- **What if a part is ready before the part around it?** It travels with that part. In the same way, a list addition waits for the items before it, except for an optional one, whose place is held by a placeholder.
- **Does a failure stop the stream?** No. The other parts are still sent, so a whole stream settles every placeholder, and one that was cut short can be told from it.
- **Should a stream be shown while it's still arriving?** No. It's read to its end first, so that a bad one prints nothing, and `encode` doesn't pause between chunks. The alternative is a mode that follows a live stream.
- **Should the assembled JSON tell its markers from my own data?** No. My own `{"$error":"x","part":"/a"}` prints just as a failed optional section does, also with exit code 0. Escaping such names would break rule 4. The alternative is another exit code when there are markers.
- **Should a section that was replaced while it waited say what it was waiting for?** No, it names only the failure. To see the rest, use `--at` with an earlier time.
- **Should a list item's failure wait for the items before it?** Yes, unless the item is optional. So one that fails at 10 ms, behind one that's ready at 500, is reported at 500. The alternative is to fail the list at once.
- **Should a report repeat a reason for every section that has it?** Yes. So a 10 KB error that replaces 20,000 sections gives 200 MB, and 4,000 nested sections around 20,000 missing parts take 2 GB, even if they're replaced. The alternative is to give a reason once and refer to it.
- **What does `--at` show past the last chunk?** The end of the stream, so a report's bars stop at that chunk's time. The alternative is to draw them up to the time that was asked for.

## Rules that must always hold
1. No placeholder is settled twice, and nothing is added to a list that has ended.
2. A stream in which a placeholder contains itself, however indirectly, is refused.
3. A failure replaces the nearest optional section around it and nothing else. If there's none, it replaces the whole response.
4. With no failures, I get back exactly the result that I put in.
5. No part is sent before it's ready, or later than it has to be.
6. A section is never called usable while it lacks something that it needs, and a part that's blamed did keep it waiting.

## Other rules
- Of several failures in one section, the first to arrive is shown. `encode` sends those that tie in document order.
- A part's failure is sent no sooner than the part around it. Nothing inside a failed part is sent.
- A section that's replaced at the same moment as its last part arrives was never usable.
- Parts that tie for last are all blamed. One that came at the same moment as the part around it, or as the list item before it, isn't, since it couldn't have come sooner.
- A section inside a part that hasn't arrived isn't in the report, since the stream hasn't told of it yet.
- In a report, a section's name that's over 100 characters, counting " (optional)", gets a line to itself above its bar.
- With both `--at` and `--chunks`, the earlier point counts. The chunks after the point are still checked, and a stream that's cut short after it still exits with 3.
- If the whole response has failed and the stream is also cut short, the exit code is 4.
- A stream may have blank lines and CR LF. Half a chunk at the very end means that it was cut short, unless everything was already settled, in which case it's refused. So is a last line that no more bytes could make into a JSON object.
- A plan is refused if it names a part that the result doesn't have, or marks the whole response as a section.
