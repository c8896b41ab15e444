// The money in the flow chart. A change in a deal's size has a ribbon of its own, so the chart's
// left side can match the earlier snapshot while its right side matches the later one.
import ./fates { Detail, Fate, Move, Origin }

pub table Source | label: Str {
  expected       | "Expected"
  new            | "New deals"
  pulled_in      | "Pulled in"
  grew           | "Grew"
}

pub table Sink | label: Str {
  won          | "Won"
  open         | "Still expected"
  pushed       | "Pushed out"
  lost         | "Lost"
  shrank       | "Shrank"
}

pub table source_of(origin: Origin) -> Source {
  :expected  => :expected
  :new       => :new
  :pulled_in => :pulled_in
}

pub table sink_of(fate: Fate) -> Sink {
  :won    => :won
  :open   => :open
  :pushed => :pushed
  :lost   => :lost
}

// The money that passes through all of the places that are named. So a source alone is one of the
// chart's bars, a source and a sink are a ribbon, and `Part {}` is the whole chart.
pub data Part { source: Source? = none, sink: Sink? = none, detail: Detail? = none }

fn Part.carries(self, source: Source, sink: Sink, detail: Detail?) -> Bool {
  (@source is none or @source == source)
    and (@sink is none or @sink == sink)
    and (@detail is none or @detail == detail)
}

// The money that's in both parts, or none if they name different places in one column.
pub fn Part.overlap(self, other: Part) -> Part? {
  claim every source: Source {
    every sink: Sink {
      every detail: Detail? {
        (result is some(both) and both.carries(source, sink, detail))
          == (@carries(source, sink, detail) and other.carries(source, sink, detail))
      }
    }
  }

  if clash(@source, other.source) or clash(@sink, other.sink) or clash(@detail, other.detail) {
    return none
  }

  Part {
    source: @source else other.source,
    sink: @sink else other.sink,
    detail: @detail else other.detail,
  }
}

fn clash<T: Equal>(a: T?, b: T?) -> Bool { a is not none and b is not none and a != b }

pub fn Part.label(self) -> Text {
  end = @detail?.label else @sink?.label
  if @source is some(source) and end is some(name) { return "{source.label} → {name}" }
  end else @source?.label else "All the money"
}

// How much of one deal's money is in this part.
pub fn Part.share(self, move: Move) -> Int {
  claim 0 <= result <= max(move.before, move.after)

  (source, sink) = (source_of(move.origin), sink_of(move.fate()))
  kept = min(move.before, move.after)
  var share = 0
  if @carries(source, sink, move.detail) { share += kept }
  if @carries(source, :shrank, none) { share += move.before - kept }
  if @carries(:grew, sink, move.detail) { share += move.after - kept }
  share
}

// The claims in balance.stet are about this sum, which can't overflow.
pub spec fn money(part: Part, moves: [Move]) -> Int { moves.sum(move => part.share(move)) }

pub fn Part.total(self, moves: [Move]) -> Int {
  claim result == money(self, moves)

  moves.sum(move => @share(move))
}

pub fn Source.total(self, moves: [Move]) -> Int { Part { source: self }.total(moves) }

pub fn Sink.total(self, moves: [Move]) -> Int { Part { sink: self }.total(moves) }
