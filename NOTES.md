# Notes

## Open questions
SPEC.md is a short brief. These are the answers that the program gives today.

- **When is a section usable?** Once it has arrived with everything inside it, apart from optional sections inside it. A streamed list has to have ended. For a list to be usable with just its first items, mark the later ones optional.
- **May one placeholder stand in two places?** No. A second mention is refused even if it makes no circle. A query that feeds two places is given the same time at both.
- **Does a part that's marked optional enclose itself?** Yes. If it fails, it alone is replaced.
- **What if a part is ready before the part around it?** It travels with that part. In the same way, a list addition waits for the items before it, except for an optional one, whose place is held by a placeholder.
- **Does a failure stop the stream?** No. The other parts are still sent, so a whole stream settles every placeholder, and one that was cut short can be told from it.

## Rules that must always hold
1. No placeholder is settled twice, and nothing is added to a list that has ended.
2. A stream in which a placeholder contains itself, however indirectly, is refused.
3. A failure replaces the nearest optional section around it and nothing else. If there's none, it replaces the whole response.
4. With no failures, I get back exactly the result that I put in.
5. No part is sent before it's ready, or later than it has to be.
6. A section is never called usable while it lacks something that it needs, and a part that's blamed did keep it waiting.
