// The open streams of one connection, which wait in line for their turns to send.
import ./stream { Credit, Stream }

const max_streams = 1000

pub type Streams { pub readonly line: List<Stream> = [] }
  claim @line.all_distinct(stream => stream.name)

pub fn Streams.new() -> Streams { Streams {} }

// Why a command about a stream wasn't carried out.
pub type Refusal = no_such_table | past_the_end | already_open | too_many_streams | not_open

fn Streams.find(self, name: Str) -> Size? { @line.find_where(stream => stream.name == name) }

pub fn Streams.open(edit self, take stream: Stream) fails Refusal {
  claim fails == (old @line.size >= max_streams or (old @line).any(s => s.name == old stream.name))
  claim identical(@line, if fails { old @line } else { old @line + [old stream] })

  if @find(stream.name) is not none { fail :already_open }
  if @line.size >= max_streams { fail :too_many_streams }
  @line.push(stream)
}

pub fn Streams.grant(edit self, name: Str, credit: Credit) fails Refusal {
  // Credit for one stream does nothing to the others, and nobody loses their place in line.
  claim fails == not (old @line).any(stream => stream.name == name)
  claim if fails { identical(@line, old @line) }
  claim @line.size == old @line.size
  claim every i in 0..@line.size {
    if (old @line)[i].name != name { identical(@line[i], (old @line)[i]) }
  }

  claim if (old @line).find_where(stream => stream.name == name) is some(i) {
    @line[i].allowed == min((old @line)[i].allowed + credit, @line[i].end)
      and @line[i].is_granted((old @line)[i], credit)
  }

  at = @find(name) else fail :not_open
  @line[at].grant(credit)
}

pub fn Streams.close(edit self, name: Str) fails Refusal {
  claim fails == not (old @line).any(stream => stream.name == name)

  // A closed stream is gone, and the others keep their places in line.
  claim identical(@line, (old @line).filter(stream => stream.name != name))

  at = @find(name) else fail :not_open
  _ = @line.remove(at)
}

pub fn Streams.any_ready(self) -> Bool { @line.any(stream => stream.is_ready()) }

// Calls `send` with the first stream in line that is ready, which goes to the back. Stalled streams
// keep their places. Returns false if no stream is ready.
pub fn Streams.give_turn(edit self, send: fn(edit Stream)) -> Bool {
  if not @move_first_ready_to_back() { return false }
  send(edit @line[@line.size - 1])
  true
}

fn Streams.move_first_ready_to_back(edit self) -> Bool {
  // However many streams are stalled, one that is ready gets the turn.
  claim result == (old @line).any(stream => stream.is_ready())

  // This follows from the next claim, but it spares `give_turn` a check of its index.
  claim @line.size == old @line.size
  claim if (old @line).find_where(stream => stream.is_ready()) is some(at) {
    identical(@line, (old @line).without(at) + [(old @line)[at]])
  } else {
    identical(@line, old @line)
  }

  // Every ready stream either gets this turn or moves one place forward, so none waits for more
  // turns than it has streams ahead of it.
  claim every i in 0..@line.size {
    if (old @line)[i].is_ready() {
      identical(@line[@line.size - 1], (old @line)[i])
        or (i > 0 and identical(@line[i - 1], (old @line)[i]))
    }
  }

  at = @line.find_where(stream => stream.is_ready()) else return false
  stream = @line.remove(at)
  @line.push(stream)
  true
}
