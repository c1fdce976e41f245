// Reads a plan's entries. Those that reach a part are then merged (merging.stet), and timed
// (timing.stet).
import json
import ./chunk { Time }
import ./fragment { Need }
import ./json_refusals { not_null }
import ./queries { Queries }
import ./schedule { QueryId }

// An entry as the plan's file has it. A field that it leaves out is none.
pub data WrittenEntry {
  pointer: Str,
  ready: Time?,
  error: Text?,
  section: Need?,
  is_streamed: Bool?,
  query: QueryId?,
}

pub data BadPlan { pointer: Text, reason: Text }

pub fn read(member: json.Member, known: Queries) -> WrittenEntry {
  from member

  node = member.value
  not_null(node).deny_unknown_names(["ready", "error", "section", "stream", "query"])
  section = node.at("section")
  entry = WrittenEntry {
    pointer: member.name,
    ready: node.at("ready").opt_int(min: 0),
    error: node.at("error").opt_text(),
    section: section.opt_text().map(word => {
      Need.from_name(word) else fail section.error("must be required or optional")
    }),
    is_streamed: node.at("stream").opt_bool(),
    query: node.at("query").opt_text().map(name => {
      known.find(name) else fail BadPlan {
        pointer: member.name,
        reason: "waits for {json.quote(name)}, which isn't a query",
      }
    }),
  }

  pointer = entry.pointer
  if pointer.is_empty() and entry.section is not none {
    fail BadPlan { pointer, reason: "is the whole response, which can't be marked as a section" }
  }

  if not pointer.is_empty() and not pointer.starts_with("/") {
    fail BadPlan { pointer, reason: "must begin with a slash" }
  }

  entry
}
