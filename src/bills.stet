// What a query's calls have cost. It's worked out from the journal alone, so no kill can change it.
import ./replies { Reply }
import ./sources { Name, Source }

// An amount is a count of Money's smallest unit, in a type that no number of calls can overflow.
pub data Line { source: Name, calls: Size, keys: Int, rows: Int, amount: i128 }

pub data Bill { lines: List<Line>, total: i128 }

// Returns the source that gave the reply.
spec fn source_of(reply: Reply, sources: [Source]) -> Source? {
  sources.first_where(source => source.name == reply.source)
}

pub spec fn charge_for(reply: Reply, sources: [Source]) -> Int {
  if source_of(reply, sources) is some(source) { source.charge.units } else { 0 }
}

fn line_for(source: Source, replies: [Reply]) -> Line {
  claim result.source == source.name
  claim result.calls == replies.count(reply => reply.source == source.name)
  claim result.amount == result.calls * source.charge.units

  var calls: Size = 0, keys = 0, rows = 0
  for reply in replies {
    if reply.source != source.name { continue }
    calls += 1
    keys += reply.answers.size
    rows += reply.answers.sum(answer => answer.rows.size)
  }

  Line { source: source.name, calls, keys, rows, amount: i128(calls) * source.charge.units }
}

pub fn bill(sources: [Source], replies: [Reply]) -> Bill {
  // No reply can be charged for twice, or not at all.
  proved require sources.all_distinct(source => source.name)
  proved require every reply in replies { source_of(reply, sources) is not none }

  claim result.lines.size == sources.size
  claim every at, source in sources {
    result.lines[at].source == source.name
      and result.lines[at].calls == replies.count(reply => reply.source == source.name)
      and result.lines[at].amount == result.lines[at].calls * source.charge.units
  }

  claim every at, source in sources { result.lines[at] == line_for(source, replies) }

  // Each reply is paid for once, at its source's charge, and nothing else is.
  claim result.total == replies.sum(reply => charge_for(reply, sources))

  var lines = List<Line>(), total: i128 = 0
  for at, source in sources {
    invariant total == replies.sum(reply => charge_for(reply, sources[..at]))

    proof one_more_source(sources, at, replies)
    line = line_for(source, replies)
    total += line.amount
    lines.push(line)
  }

  Bill { lines, total }
}

proof fn one_more_source(sources: [Source], at: Int, replies: [Reply]) {
  require 0 <= at < sources.size, sources.all_distinct(source => source.name)
  claim replies.sum(reply => charge_for(reply, sources[..at + 1]))
    == replies.sum(reply => charge_for(reply, sources[..at]))
      + replies.count(reply => reply.source == sources[at].name) * sources[at].charge.units

  if replies.size > 0 { one_more_source(sources, at, replies[..replies.size - 1]) }
}
