import random
import ./model { League, Sport, any_league, goals }

fn usual() -> Auditor { goals(:opens('(')).auditor() }

// The usual league, but for its moves.
fn with_moves(moves: [Move]) -> League {
  league = goals(:opens('('))
  League { ..league, sport: Sport { ..league.sport, moves } }
}

fn usual_moves() -> List<Move> { goals(:opens('(')).sport.moves }

test "pieces that were audited under a limit are refused by a join without it" {
  limited = usual().with_limit(1)
  pieces = [limited.audit_piece(0, "(x)(G)(x)"), limited.audit_piece(9, "(G)(x)")]
  expect usual().join(pieces, 15) fails _
}

test "a piece that was audited under other rules is refused" {
  lenient = with_moves(usual_moves() + [Move { from: 1, event: 'x', to: 1 }]).auditor()
  expect usual().join([usual().audit_piece(0, "(G)"), lenient.audit_piece(3, "(x)(G)")], 9) fails _
}

// Each way in which another auditor can have been made. The first two keep the meaning.
type Change = nothing | wording | limit | byte | side | finishing | start | broken | move

fn League.after(self, change: Change, edit rng: random.Rng) -> League {
  var other = self
  any_state = State(rng.below(max_states))
  match change {
    :nothing => {}
    :wording => {
      other.finishing += other.finishing.reversed()
      other.sport.moves += other.sport.moves
        + [Move { from: any_state, event: 2, to: @sport.broken }]
      rng.shuffle(edit other.sport.moves)
    }
    :limit => other.limit = if @limit is not none and rng.below(2) == 0 {
      none
    } else {
      Size((@limit else 0) + rng.between(1, 2))
    }
    :byte => other.boundary = match @boundary {
      :opens(byte) => :opens(byte +% u8(rng.between(1, 255)))
      :closes(byte) => :closes(byte +% u8(rng.between(1, 255)))
    }
    :side => other.boundary = match @boundary {
      :opens(byte) => :closes(byte)
      :closes(byte) => :opens(byte)
    }
    :finishing => {
      state = any_state_but([@sport.broken, @finishing[0]], edit rng)
      other.finishing = if @finishing.has(state) {
        @finishing.filter(kept => kept != state)
      } else {
        @finishing + [state]
      }
    }
    :start => other.sport.start = any_state_but([@sport.broken, @sport.start], edit rng)
    :broken => {
      other.sport.broken = any_state_but([@sport.broken, @sport.start], edit rng)
      other.sport.moves.retain(move => move.from != other.sport.broken)
      other.finishing = [@sport.start]
    }
    :move => {
      from = any_state_but([@sport.broken], edit rng)
      event = u8(rng.below(256))
      to = any_state_but([@sport.next(from, event)], edit rng)
      other.sport.moves.retain(move => move.from != from or move.event != event)
      other.sport.moves.push(Move { from, event, to })
    }
  }

  other
}

fn any_state_but(left_out: [State], edit rng: random.Rng) -> State {
  states = List<State>
    .filled_by(max_states, state => State(state))
    .filter(state => not left_out.has(state))
  states[rng.below(states.size)]
}

test "a join gives a report just if each piece with events has its settings" (
  seed: u32,
  size: u8,
  cuts: [u8; 2],
) {
  change = each(Change.all)
  var rng = random.new(seed)
  var league = any_league(edit rng)
  if rng.below(2) == 0 { league.limit = Size(rng.between(1, 3)) }
  (auditor, other) = (league.auditor(), league.after(change, edit rng).auditor())
  log = league.any_log(edit rng, size)
  bounds = [0] + cuts.map(cut => Int(cut) % (log.size + 1)).sorted() + [log.size]

  var pieces = List<PieceAudit>(), earliest: Size? = none
  for k in 0..bounds.size - 1 {
    events = log[bounds[k]..bounds[k + 1]]
    if rng.below(2) == 0 {
      pieces.push(auditor.audit_piece(bounds[k], events))
      continue
    }

    pieces.push(other.audit_piece(bounds[k], events))
    if earliest is none and events.size > 0 and change is not :nothing | :wording {
      earliest = Size(bounds[k])
    }
  }

  rng.shuffle(edit pieces)
  if earliest is not none {
    expect auditor.join(pieces, log.size) fails _
  } else {
    expect auditor.join(pieces, log.size) == league.audit(log)
  }
}
