import random
import ./model { League, Sport, any_league, bounds_of, goals, impossible }
import ./stress/samples { goal_moves }

fn usual() -> Auditor { goals(:opens('(')).auditor() }

// The usual league, but for its moves.
fn with_moves(moves: [Move]) -> League {
  league = goals(:opens('('))
  League { ..league, sport: Sport { ..league.sport, moves } }
}

fn limited_pieces() -> List<PieceAudit> {
  limited = usual().with_limit(1)
  [limited.audit_piece(0, "(x)(G)(x)"), limited.audit_piece(9, "(G)(x)")]
}

test "pieces that were audited under a limit can only be joined under the same one" {
  expect usual().join(limited_pieces(), 15) fails BadCover.other_settings(0)
  expect usual().with_limit(2).join(limited_pieces(), 15) fails BadCover.other_settings(0)
  expect usual().with_limit(1).join(limited_pieces(), 15) == Report {
    game_count: 1,
    bad_games: [impossible(1, position: 0, size: 3, at: 1, event: 'x', state: 1)],
    is_limit_reached: true,
  }
}

test "the earliest piece with other settings is named, even after the limit is reached" {
  var pieces = [limited_pieces()[0], usual().audit_piece(9, "(G)(x)")]
  if each(false, true) { pieces.reverse() }
  expect usual().with_limit(1).join(pieces, 15) fails BadCover.other_settings(9)
  expect usual().join(pieces, 15) fails BadCover.other_settings(0)
}

test "a piece that was audited with another boundary, other finishing states or other rules is refused" {
  lenient = with_moves(goal_moves() + [Move { from: 1, event: 'x', to: 1 }])
  others: List<(League, Str)> = [
    (goals(:closes(')')), "G(G)"),
    (goals(:closes('(')), "G(G)"),
    (goals(:opens('('), finishing: [0, 1]), "(G(G)"),
    (lenient, "(x)(G)"),
  ]

  for (other, events) in others {
    pieces = [usual().audit_piece(0, "(G)"), other.auditor().audit_piece(3, events)]
    expect usual().join(pieces, 3 + events.size) fails BadCover.other_settings(3)
  }
}

test "settings differ even if no log could tell them apart" {
  other = each(
    goals(:opens('('), finishing: [0, 15]),
    with_moves(goal_moves() + [Move { from: 5, event: 'G', to: 5 }]),
    with_moves(goal_moves(playing: 3)),
  )

  pieces = [usual().audit_piece(0, "(G)"), other.auditor().audit_piece(3, "(G)")]
  expect usual().join(pieces, 6) fails BadCover.other_settings(3)
}

test "a limit that was replaced is no part of a piece's settings" {
  auditor = usual().with_limit(2)
  pieces = [
    usual().with_limit(1).with_limit(2).audit_piece(0, "(x)(G)(x)"),
    auditor.audit_piece(9, "(G)(x)"),
  ]

  expect auditor.join(pieces, 15) == Report {
    game_count: 3,
    bad_games: [
      impossible(1, position: 0, size: 3, at: 1, event: 'x', state: 1),
      impossible(3, position: 6, size: 3, at: 7, event: 'x', state: 1),
    ],
    is_limit_reached: true,
  }
}

test "auditors mix if their settings mean the same, and an empty piece's don't matter" {
  reworded = with_moves(goal_moves().reversed() + [Move { from: 1, event: 'x', to: 2 }])
  second = League { ..reworded, finishing: [0, 0] }.auditor()
  pieces = [
    usual().audit_piece(0, "(G)"),
    second.audit_piece(3, "(x)(G)"),
    usual().with_limit(1).audit_piece(3, ""),
  ]

  expect usual().join(pieces, 9) == Report {
    game_count: 3,
    bad_games: [impossible(2, position: 3, size: 3, at: 4, event: 'x', state: 1)],
  }
}

test "a piece that's missing, repeated or past the end is refused before any for its settings" {
  pieces = limited_pieces()
  expect usual().join(pieces, 16) fails BadCover.missing(15)
  expect usual().join(pieces + [pieces[1]], 15) fails BadCover.covered_twice(9)
  expect usual().join(pieces, 14) fails BadCover.beyond_end(14)
}

// Each way in which another auditor can have been made. The first two keep the meaning.
type Change = nothing | wording | limit | byte | side | finishing | start | broken | move

fn League.after(self, change: Change, edit rng: random.Rng) -> League {
  var other = self
  any_state = State(rng.below(max_states))
  match change {
    :nothing => {}
    :wording => {
      other.finishing += other.finishing.reversed()
      other.sport.moves += other.sport.moves
        + [Move { from: any_state, event: 2, to: @sport.broken }]
      rng.shuffle(edit other.sport.moves)
    }
    :limit => other.limit = if @limit is not none and rng.below(2) == 0 {
      none
    } else {
      Size((@limit else 0) + rng.between(1, 2))
    }
    :byte => other.boundary = match @boundary {
      :opens(byte) => :opens(byte +% u8(rng.between(1, 255)))
      :closes(byte) => :closes(byte +% u8(rng.between(1, 255)))
    }
    :side => other.boundary = match @boundary {
      :opens(byte) => :closes(byte)
      :closes(byte) => :opens(byte)
    }
    :finishing => {
      state = any_state_but([@sport.broken, @finishing[0]], edit rng)
      other.finishing = if @finishing.has(state) {
        @finishing.filter(kept => kept != state)
      } else {
        @finishing + [state]
      }
    }
    :start => other.sport.start = any_state_but([@sport.broken, @sport.start], edit rng)
    :broken => {
      other.sport.broken = any_state_but([@sport.broken, @sport.start], edit rng)
      other.sport.moves.retain(move => move.from != other.sport.broken)
      other.finishing = [@sport.start]
    }
    :move => {
      from = any_state_but([@sport.broken], edit rng)
      event = u8(rng.below(256))
      to = any_state_but([@sport.next(from, event)], edit rng)
      other.sport.moves.retain(move => move.from != from or move.event != event)
      other.sport.moves.push(Move { from, event, to })
    }
  }

  other
}

fn any_state_but(left_out: [State], edit rng: random.Rng) -> State {
  states = List<State>
    .filled_by(max_states, state => State(state))
    .filter(state => not left_out.has(state))
  states[rng.below(states.size)]
}

test "a join gives a report just if each piece with events has its settings" (
  seed: u32,
  size: u8,
  cuts: [u8; 2],
) {
  change = each(Change.all)
  var rng = random.new(seed)
  var league = any_league(edit rng)
  if rng.below(2) == 0 { league.limit = Size(rng.between(1, 3)) }
  (auditor, other) = (league.auditor(), league.after(change, edit rng).auditor())
  log = league.any_log(edit rng, size)
  bounds = bounds_of(cuts, log.size)

  var pieces = List<PieceAudit>(), earliest: Size? = none
  for k in 0..bounds.size - 1 {
    events = log[bounds[k]..bounds[k + 1]]
    if rng.below(2) == 0 {
      pieces.push(auditor.audit_piece(bounds[k], events))
      continue
    }

    pieces.push(other.audit_piece(bounds[k], events))
    if earliest is none and events.size > 0 and change is not :nothing | :wording {
      earliest = Size(bounds[k])
    }
  }

  rng.shuffle(edit pieces)
  if earliest is some(position) {
    expect auditor.join(pieces, log.size) fails :other_settings(at) and at == position
  } else {
    expect auditor.join(pieces, log.size) == league.audit(log)
  }
}
