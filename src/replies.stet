// The replies that one query has had.
import ./sources { Answer, Key, Name }
import ./values { Row }

// What one call returned.
pub data Reply { source: Name, lookup: Size, answers: List<Answer> }

// This leaves out the filters, since a query sends the same ones for each use of a lookup.
data Question { source: Name, lookup: Size, key: Key }

data Position { reply: Size, answer: Size }

pub type Replies { pub readonly all: List<Reply> = [], index: Map<Question, Position> = Map() }
  // The index misses no answer.
  claim every reply in @all {
    every answer in reply.answers {
      @index.has(Question { source: reply.source, lookup: reply.lookup, key: answer.key })
    }
  }

  // And each of its positions is that of an answer to its question.
  claim every question, position in @index {
    @all.get(position.reply) is some(reply)
      and reply.answers.get(position.answer) is some(answer)
      and question == Question { source: reply.source, lookup: reply.lookup, key: answer.key }
  }

pub fn Replies.new() -> Replies { Replies {} }

pub spec fn is_answered(all: [Reply], source: Name, lookup: Size, key: Key) -> Bool {
  any reply in all {
    reply.source == source
      and reply.lookup == lookup
      and any answer in reply.answers { answer.key == key }
  }
}

pub fn Replies.has(self, source: Name, lookup: Size, key: Key) -> Bool {
  claim result == is_answered(@all, source, lookup, key)

  @index.has(Question { source, lookup, key })
}

// One of the replies gave just these rows for the key.
pub spec fn was_given(all: [Reply], source: Name, lookup: Size, key: Key, rows: [Row]) -> Bool {
  any reply in all {
    reply.source == source
      and reply.lookup == lookup
      and any answer in reply.answers { answer.key == key and answer.rows == rows }
  }
}

pub spec fn Replies.rows_for(self, source: Name, lookup: Size, key: Key) -> [Row] {
  opaque

  claim if is_answered(@all, source, lookup, key) { was_given(@all, source, lookup, key, result) }
  claim is_answered(@all, source, lookup, key) or result.is_empty()

  position = @index.get(Question { source, lookup, key }) else return []
  @all[position.reply].answers[position.answer].rows
}

pub spec fn Replies.rows_for_all(self, source: Name, lookup: Size, keys: [Key]) -> [Row] {
  opaque
  keys.flat_map(key => @rows_for(source, lookup, key))
}

pub fn Replies.rows(self, source: Name, lookup: Size, key: Key) -> [Row]? {
  claim (result is not none) == is_answered(@all, source, lookup, key)
  claim if result is some(rows) { rows == @rows_for(source, lookup, key) }

  position = try @index.get(Question { source, lookup, key })
  @all[position.reply].answers[position.answer].rows
}

pub fn Replies.add(edit self, take reply: Reply) {
  claim @all == old @all + [old reply]

  for at, answer in reply.answers {
    question = Question { source: reply.source, lookup: reply.lookup, key: answer.key }
    @index[question] = Position { reply: @all.size, answer: at }
  }

  @all.push(reply)
}
