// Times the package on 400 MB archives of invented games, in each way that a caller might check
// one. To time only some of the sports, pass their names.

import parallel
import random
import scoring_log { Move, Rules, Summary, Verdict, Violation }
import ./football { Event }
import ./games
import ./made_up

const archive_size = 400_000_000
const piece_size = 1_000_000
const round_count = 20

// One round in this many has an impossible event.
const bad_round_gap = 5

// Game number `k` runs from `bounds[k]` to `bounds[k + 1]`.
type Archive { rules: Rules, log: List<u8>, bounds: List<Int> }

fn Archive.new(take rules: Rules, take log: List<u8>, game_end: u8) -> Archive {
  var bounds: List<Int> = [0], at = 0
  while at < log.size {
    at += log[at..].find_or_end(game_end) + 1
    bounds.push(at)
  }

  Archive { rules, log, bounds }
}

fn made_up_archive(events: [u8]) -> Archive {
  moves = made_up.moves(1, events)
  rules = Rules.new(made_up.start, made_up.broken, moves)
  Archive.new(rules, made_up.games(1, moves, archive_size), game_end: events[0])
}

table Sport | description: Str {
  football  | "11 letters and signs"
  numbered  | "24 events, numbered from 0"
  lettered  | "36 letters and digits"
  scattered | "36 bytes from all over"
  crowded   | "200 events, which is unusual"
}

fn Sport.archive(self) -> Archive {
  var bytes = List.filled_by(256, byte => u8(byte)), rng = random.new(1)
  match self {
    :football => Archive.new(football.rules(), games.invent(1, archive_size), Event.line_end.byte)
    :numbered => made_up_archive(bytes[..24])
    :lettered => made_up_archive("0123456789abcdefghijklmnopqrstuvwxyz")
    :scattered => {
      rng.shuffle(edit bytes)
      made_up_archive(bytes[..36])
    }
    :crowded => made_up_archive(bytes[..200])
  }
}

fn read_plainly(rules: Rules, log: [u8]) -> Verdict {
  var state = rules.start
  for position, event in log {
    next = rules.next(state, event)
    if next == rules.broken { return :impossible(Violation { position, event, state }) }
    state = next
  }

  :possible(state)
}

fn join_pieces(rules: Rules, pieces: [[u8]], summaries: [Summary]) -> Verdict {
  match rules.join(summaries) {
    :possible(state) => :possible(state)
    :impossible_in(bad) => :impossible(rules.locate(bad, pieces[bad.index]))
  }
}

// Checks every game, and returns the verdict on the last bad one, placed in the whole archive.
fn Archive.check_games(self) -> Verdict {
  var verdict = Verdict.possible(@rules.start)
  for k in 0..@bounds.size - 1 {
    if @rules.check(@log[@bounds[k]..@bounds[k + 1]]) is :impossible(found) {
      verdict = :impossible(Violation { ..found, position: @bounds[k] + found.position })
    }
  }

  verdict
}

table Way            | description: Str {
  whole              | "whole"
  pieces             | "in pieces"
  pieces_in_parallel | "in pieces, by parallel.map"
  games              | "one game at a time"
}

fn Archive.check(self, way: Way) -> Verdict {
  pieces = @log.chunks(piece_size).list()
  match way {
    :whole => @rules.check(@log)
    :pieces => join_pieces(@rules, pieces, pieces.map(piece => @rules.summarize(piece)))
    :pieces_in_parallel =>
      join_pieces(@rules, pieces, parallel.map(pieces, piece => @rules.summarize(piece)))
    :games => @check_games()
  }
}

// Picks a random place, and one of the sport's own events that can't happen there.
fn Archive.any_violation(self, edit rng: random.Rng) -> Violation {
  loop {
    k = rng.below(@bounds.size - 1)
    position = rng.between(@bounds[k], @bounds[k + 1] - 1)
    :possible(state) = read_plainly(@rules, @log[@bounds[k]..position]) else panic("a bad game")
    event = @log[rng.below(@log.size)]
    if @rules.next(state, event) == @rules.broken { return Violation { position, event, state } }
  }
}

fn in_ms(time: Duration) -> Text { "{(time.float_seconds() * 1e3).to_fixed(1).pad_start(6)} ms" }

fn Archive.time(edit self, way: Way) {
  var rng = random.new(1), total = 0s, best_clean = 1h
  for round in 1..=round_count {
    planted: Violation? = if round % bad_round_gap == 0 { @any_violation(edit rng) } else { none }
    var expected = Verdict.possible(@rules.start), original: u8 = 0
    if planted is some(violation) {
      original = replace(edit @log[violation.position], violation.event)
      expected = :impossible(violation)
    }

    start = Clock.monotonic()
    verdict = @check(way)
    elapsed = Clock.monotonic() - start
    if verdict != expected { panic("expected {expected}, but got {verdict}") }

    total += elapsed
    if planted is some(violation) {
      @log[violation.position] = original
    } else {
      best_clean = min(best_clean, elapsed)
    }
  }

  Console.print(
    "  {way.description.pad_end(27)} mean {in_ms(total / round_count)}, best {in_ms(best_clean)}"
  )
}

fn main() {
  names = Env.args().map(name => "{name}")
  for sport in Sport.all {
    if not names.is_empty() and not names.has(sport.name) { continue }

    var archive = sport.archive()
    Console.print(
      "{sport.name} ({sport.description}), {(archive.bounds.size - 1).with_commas()} games"
    )

    start = Clock.monotonic()
    verdict = read_plainly(archive.rules, archive.log)
    Console.print("  a plain reader says {verdict} in {in_ms(Clock.monotonic() - start)}")
    for way in Way.all { archive.time(way) }
  }
}
