import ./model { League, Sport, goals }
import ./scoring_log { Auditor, Move }

fn usual() -> Auditor { goals(:opens('(')).auditor() }

// The usual league, but for its moves.
fn with_moves(moves: [Move]) -> League {
  league = goals(:opens('('))
  League { ..league, sport: Sport { ..league.sport, moves } }
}

fn usual_moves() -> List<Move> { goals(:opens('(')).sport.moves }

test "pieces that were audited under a limit are refused by a join without it" {
  limited = usual().with_limit(1)
  pieces = [limited.audit_piece(0, "(x)(G)(x)"), limited.audit_piece(9, "(G)(x)")]
  expect usual().join(pieces, 15) fails _
}

test "a piece that was audited under other rules is refused" {
  lenient = with_moves(usual_moves() + [Move { from: 1, event: 'x', to: 1 }]).auditor()
  expect usual().join([usual().audit_piece(0, "(G)"), lenient.audit_piece(3, "(x)(G)")], 9) fails _
}
