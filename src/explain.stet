// Says what the report does, with the chain of queries behind each part that it names.
import ./fragment { Id }
import ./plan { Plan, ScheduledPlan }
import ./report { printable }
import ./response { Part, Source }
import ./schedule { QueryId, Schedule }
import ./timeline

// `whole` is the whole stream that `scheduled` gave. Sections repeat their chains, which can be
// long, so the text is passed on a line at a time.
pub fn write<E>(whole: Part, scheduled: ScheduledPlan, add: fn([u8]) fails E) {
  var feeds = Feeds {}
  feeds.gather(whole, scheduled.plan)
  for section in timeline.sections(whole) {
    title = printable(report.title(section))
    if section.status is :usable(at, latest) {
      add("{title}: usable at {at} ms\n")
      for reason in feeds.reasons(latest) { add(reason.line(scheduled.schedule)) }
    }

    if section.loss is some(failure) {
      add("{title}: replaced at {failure.at} ms: {printable(failure.message)}\n")
      for reason in feeds.reasons([failure.source]) { add(reason.line(scheduled.schedule)) }
    }
  }
}

// Which query feeds each source. One walk finds them all, however deep they are.
type Feeds { queries: Map<(Id, Text), QueryId> = Map() }

// A list's items share its placeholder, so their indexes tell them apart.
fn key(source: Source) -> (Id, Text) {
  (source.id, if source.place is :below(_, name) { name } else { "" })
}

fn Feeds.gather(edit self, part: Part, plan: Plan) {
  match part {
    :scalar(_) | :missing(_) => {}
    :failed(failure) => @note(failure.source, plan)
    :section(_, _, inner) => @gather(inner, plan)
    :arrived(source, _, inner) => {
      @note(source, plan)
      @gather(inner, plan)
    }
    :group(shape, children) => for index, child in children {
      @gather(child, plan.child(shape.child_name(index)))
    }
    :streamed(_, _, items) => for index, item in items { @gather(item, plan.child("{index}")) }
  }
}

fn Feeds.note(edit self, source: Source, plan: Plan) {
  if plan.query is some(query) { @queries[key(source)] = query }
}

// A part, and how many more with the same query share its line.
data Reason { first: Source, query: QueryId?, more: Size = 0 }

fn Feeds.reasons(self, sources: [Source]) -> List<Reason> {
  var reasons = List<Reason>(), positions = Map<QueryId, Size>()
  for source in sources {
    query: QueryId? = @queries.get(key(source))
    if query is some(id) {
      if positions.get(id) is some(position) {
        reasons[position].more += 1
        continue
      }

      positions[id] = reasons.size
    }

    reasons.push(Reason { first: source, query })
  }

  reasons
}

fn Reason.line(self, schedule: Schedule) -> Text {
  var line = "  "
  if @query is some(last) {
    for id in schedule.chain(last) { line.add("{link(schedule, id)} > ") }
  }

  line.add(printable(report.part_name(@first)))
  if @more > 0 { line.add(" and {@more} more") }
  line + "\n"
}

fn link(schedule: Schedule, id: QueryId) -> Text {
  name = schedule.queries[id].name
  run = schedule.runs[id]
  match run.outcome {
    :ended(start) => "{name} {start}-{run.end}"
    :failed(start, _) => "{name} {start}-{run.end} failed"
    :skipped(_) => "{name} skipped"
    :still_waiting => "{name} failed at {run.end}"
  }
}
