// Compares a track with a strip of film, which follows the rules for tracks in README.md and
// NOTES.md, and shares no code with Track. The strip is a row of short cells, each of which knows
// what it plays, so an edit just pastes, blanks or shifts cells.

import timebase { Clip, Instant, Length, Rate, Ratio, Span, TickClock, Track }

// Everything is counted in units. A cell is so many of them that one unit to the side of an instant
// is too little to reach any other edge, even at the highest speed.
const cell = 4800
const units = Rate(12 * cell)

fn at(time: Int) -> Instant { Instant(time, units) }

// These are so few that edges, ticks and the middles of ticks often meet.
type Cells = Int where -6 <= it <= 14
type Positive = Int where 1 <= it <= 12
type Few = Int where -6 <= it <= 6

// Its period and origin are in sixths of a cell.
data Stream { period: Positive, origin: Few }

fn Stream.time_of(self, tick: Int) -> Int { (@origin + tick * @period) * cell / 6 }
fn Stream.clock(self) -> TickClock { TickClock(Rate(72, @period), at(@time_of(0))) }

fn Stream.tick_during(self, time: Int) -> Int {
  (time - @time_of(0)).floor_div(@time_of(1) - @time_of(0))
}

fn Stream.nearest_tick(self, time: Int) -> Int {
  tick = @tick_during(time)
  if time - @time_of(tick) < @time_of(tick + 1) - time { tick } else { tick + 1 }
}

type Name = a | b

// Its speed is `sixths` / 6.
data Source { name: Name, stream: Stream, sixths: Positive, is_reversed: Bool }

fn Source.pace(self) -> Int {
  if @is_reversed { -@sixths } else { @sixths }
}

// The clip that starts at the source's time `from`, and plays for so many cells.
fn Source.clip(self, from: Int, cells: Int) -> Clip {
  source = Span.between(at(from), at(from + cells * cell * @pace() / 6))
  Clip(@name.name, @stream.clock(), source, Ratio(@pace(), 6))
}

// `from` is the source's time as the cell begins.
data Cell { source: Source, from: Int, starts_clip: Bool }
data Strip { cells: Map<Int, Cell> = Map() }

data Take { source: Source, from_sixths: Few, cells: Positive }

fn Take.from(self) -> Int { @from_sixths * cell / 6 }
fn Take.clip(self) -> Clip { @source.clip(@from(), @cells) }

fn Strip.cut(edit self, place: Int) {
  if edit @cells.get(place) is some(found) { found.starts_clip = true }
}

fn Strip.blank(edit self, start: Int, end: Int) {
  @cells.retain((place, _) => not (start <= place < end))
  if start < end { @cut(end) }
}

fn Strip.shift(edit self, from: Int, distance: Int) {
  var cells = Map<Int, Cell>()
  for place, found in @cells {
    cells[if place >= from { place + distance } else { place }] = found
  }

  @cells = cells
}

fn Strip.paste(edit self, shot: Take, start: Int) {
  for n in 0..shot.cells {
    from = shot.from() + n * cell * shot.source.pace() / 6
    @cells[start + n] = Cell { source: shot.source, from, starts_clip: n == 0 }
  }

  @cut(start + shot.cells)
}

fn Strip.end(self) -> Int { @cells.keys().max().map(last => last + 1) else 0 }

// A clip, or a gap if that's none, and when it plays.
data Run { clip: Clip?, start: Int, end: Int }

fn Run.span(self) -> Span { Span(at(@start), at(@end)) }

fn Strip.runs(self) -> List<Run> {
  var runs = List<Run>(), start = @cells.keys().min() else 0
  while start < @end() {
    first = @cells.get(start)
    var end = start + 1
    while (if @cells.get(end) is some(next) { not next.starts_clip } else { first is none }) {
      end += 1
    }

    clip = first.map(found => found.source.clip(found.from, end - start))
    runs.push(Run { clip, start: start * cell, end: end * cell })
    start = end
  }

  runs
}

// Each is so many cells to one side of a place.
type Stretches = List<(Cells, Few)> where it.size <= 5

type Edit =
  | append(Take)
  | overwrite(Take, Cells)
  | insert(Take, Cells)
  | cut(Cells)
  | lift(Cells, Cells)
  | remove(Cells, Cells)
  | remove_all(Stretches)

type Edits = List<Edit> where it.size <= 10

fn apply(change: Edit, edit track: Track, edit strip: Strip) {
  match change {
    :append(shot) => {
      track.append(shot.clip())
      strip.paste(shot, strip.end())
    }
    :overwrite(shot, place) => {
      track.overwrite(shot.clip(), at(place * cell))
      strip.paste(shot, place)
    }
    :insert(shot, place) => {
      track.insert(shot.clip(), at(place * cell))
      strip.shift(place, shot.cells)
      strip.paste(shot, place)
    }
    :cut(place) => {
      track.cut(at(place * cell))
      strip.cut(place)
    }
    :lift(a, b) => {
      track.lift(Span.between(at(a * cell), at(b * cell)))
      strip.blank(min(a, b), max(a, b))
    }
    :remove(a, b) => {
      track.remove(Span.between(at(a * cell), at(b * cell)))
      strip.blank(min(a, b), max(a, b))
      strip.shift(max(a, b), -(a - b).abs())
    }
    :remove_all(stretches) => {
      track.remove_all(stretches.map(((a, n)) => Span.between(at(a * cell), at((a + n) * cell))))
      for place in reverse -12..20 {
        if stretches.any(((a, n)) => min(a, a + n) <= place < max(a, a + n)) {
          strip.blank(place, place + 1)
          strip.shift(place + 1, -1)
        }
      }
    }
  }
}

fn edited(edits: Edits) -> (Track, Strip) {
  var track = Track(), strip = Strip {}
  for change in edits { apply(change, edit track, edit strip) }
  (track, strip)
}

test "each edit leaves the clips that the strip has" (edits: Edits) {
  var track = Track(), strip = Strip {}
  for change in edits {
    apply(change, edit track, edit strip)
    expect track.clips.map(placed => (placed.clip, placed.span))
      == strip.runs().filter_map(run => run.clip.map(clip => (clip, run.span())))
  }
}

test "playing out lists the strip's clips and gaps" (edits: Edits, output: Stream) {
  (track, strip) = edited(edits)
  (segments, runs) = (track.play_out(output.clock()), strip.runs())
  expect segments.size == runs.size
  for i, run in runs {
    (start, end) = (output.nearest_tick(run.start), output.nearest_tick(run.end))
    ticks = segments[i].ticks
    expect segments[i].placed?.clip == run.clip
    expect (ticks.start.count, ticks.end.count) == (start, end)
    expect ticks.start.error == Length(output.time_of(start) - run.start, units)
    expect ticks.end.error == Length(output.time_of(end) - run.end, units)
  }
}

// What plays at a time. The source's time is in sixths of a unit, so that it's whole.
data Sample { source: Source, source_sixths: Int }

fn Strip.sample(self, time: Int) -> Sample? {
  found = try @cells.get(time.floor_div(cell))
  source_sixths = 6 * found.from + time.floor_mod(cell) * found.source.pace()
  Sample { source: found.source, source_sixths }
}

fn Sample.tick(self) -> Int { @source.stream.tick_during(@source_sixths.floor_div(6)) }

fn span_during(runs: [Run], time: Int) -> Span? {
  runs.first_where(run => run.start <= time < run.end).map(run => run.span())
}

test "an instant plays what the strip does one unit later" (edits: Edits) {
  (track, strip) = edited(edits)
  runs = strip.runs()
  for halves in -14..=2 * strip.end() + 2 {
    time = halves * cell / 2
    playing = track.at(at(time))
    expect playing?.source_tick == strip.sample(time + 1).map(sample => sample.tick())
    if playing is some(found) and strip.sample(time) is some(sample) {
      expect found.placed.span == span_during(runs, time)
      expect found.source_instant == Instant(sample.source_sixths, Rate(72 * cell))
    }
  }
}

test "a tick shows what the strip plays one unit before its middle" (edits: Edits, output: Stream) {
  (track, strip) = edited(edits)
  runs = strip.runs()
  for tick in output.tick_during(-7 * cell)..output.tick_during(strip.end() * cell) + 2 {
    time = (output.time_of(tick) + output.time_of(tick + 1)) / 2 - 1
    showing = track.at_tick(output.clock(), tick)
    expect showing?.source_tick == strip.sample(time).map(sample => sample.tick())
    if showing is some(found) and strip.sample(time) is some(sample) {
      Source { stream, is_reversed, .. } = sample.source
      edge = stream.time_of(sample.tick() + Int(is_reversed))
      elapsed = Ratio(sample.source_sixths - 6 * edge, sample.source.pace())
      expect found.placed.span == span_during(runs, time)
      expect found.error
        == Length.from_ticks(elapsed, units).plus(Length(output.time_of(tick) - time, units))
    }
  }
}

test "a segment's ticks show its clip, and only from the part that it uses" (
  edits: Edits,
  output: Stream,
) {
  (track, _) = edited(edits)
  segments = track.play_out(output.clock())
  for segment in segments {
    for tick in segment.ticks.start.count..segment.ticks.end.count {
      showing = track.at_tick(output.clock(), tick)
      expect showing?.placed == segment.placed
      if showing is some(found) {
        frame = found.placed.clip.clock.span(found.source_tick, found.source_tick + 1)
        expect frame.overlap(found.placed.clip.source) is not none
      }
    }
  }

  if segments.first() is some(first) and segments.last() is some(last) {
    expect track.at_tick(output.clock(), first.ticks.start.count - 1) is none
    expect track.at_tick(output.clock(), last.ticks.end.count) is none
  }
}
