// Reads a plan's member "queries", and the names that refer to its queries.
import json
import ./json_refusals { not_null }
import ./schedule { BadQuery, Query, QueryId, Schedule }

pub type Queries { pub readonly schedule: Schedule, ids: Map<Text, QueryId> }

const name_bytes = ascii_set_where(c => c is 'a'..='z' | 'A'..='Z' | '0'..='9' | '_' | '-')

// `node` may be missing or null.
pub fn read(node: json.Node) -> Queries {
  members: List<json.Member> = if node.has_value() { node.entries().list() } else { [] }
  var ids = Map<Text, QueryId>()
  for id, member in members {
    name = member.name
    if name.is_empty() or name.skip(0, name_bytes) < name.size {
      fail BadQuery { name, reason: "must be named with ASCII letters, digits, _ or -" }
    }

    ids[name] = id
  }

  Queries { schedule: Schedule(members.map(member => read_query(member, ids))), ids }
}

pub fn Queries.find(self, name: Str) -> QueryId? { @ids.get(name) }

fn read_query(member: json.Member, ids: Map<Text, QueryId>) -> Query {
  name = member.name
  node = member.value
  not_null(node).deny_unknown_names(["after", "takes", "error", "deadline"])
  var after = Set<QueryId>()
  for other in (node.at("after").opt_list(item => not_null(item).text()) else []) {
    id = ids.get(other)
      else fail BadQuery { name, reason: "waits for {json.quote(other)}, which isn't a query" }
    if after.has(id) {
      fail BadQuery { name, reason: "waits for {json.quote(other)} twice" }
    }

    after.add(id)
  }

  Query {
    name,
    after: after.keys(),
    takes: node.at("takes").int(min: 0),
    error: node.at("error").opt_text(),
    deadline: node.at("deadline").opt_int(min: 0),
  }
}
