import runtime
import ./demo/football
import ./demo/games
import ./model { limited_to }

const piece_size = 1_000_000

// Counts a test's steps, which are the same on every run, as times aren't.
fn steps_to_audit(auditor: Auditor, piece: [u8]) -> Int {
  before = runtime.read(:test_steps) else panic("a test counts its steps")
  _ = auditor.audit_piece(0, piece)
  (runtime.read(:test_steps) else panic("a test counts its steps")) - before
}

test "a limit of 100 saves over half the work on a piece of games with CR LF line ends" {
  piece = games.invent(1, piece_size).replace("\n", "\r\n")
  auditor = football.auditor()
  expect 2 * steps_to_audit(auditor.with_limit(100), piece) < steps_to_audit(auditor, piece)
}

test "a piece of bad games costs little more than those that are wanted, however long they are" {
  pass_count = each(0, 200, 1500, 5000)
  game = "(k{"p".repeat(pass_count)}|k)\r\n"
  piece = game.repeat(piece_size / game.size + 2).bytes[game.size / 2..]
  auditor = football.auditor()
  for wanted in [1, 10, 100, 250] {
    allowed = piece.first_items(3 * wanted * game.size / 2 + 32 * 1024)
    if allowed.size == piece.size { continue }
    expect steps_to_audit(auditor.with_limit(wanted), piece) < steps_to_audit(auditor, allowed)
  }
}

test "a piece isn't read past the batch that brings enough bad games" {
  piece = "(x)(G)(x)" + "(G)".repeat(100)
  stretch = limited_to(2).read_in_batches(piece, :piece, Pace { sample_size: 4, max_size: 4 })
  tally = stretch.rest else panic("the piece has a cut")
  expect tally.reported_size + tally.open_size == 10
}

test "a log's first game counts toward its limit, though no cut comes before it" {
  stretch = limited_to(1).read_in_batches("x" + "(G)".repeat(100), :log, Pace { max_size: 4 })
  tally = stretch.rest else panic("a log begins with a game")
  expect tally.reported_size + tally.open_size == 4
}

test "the next batch is as long as the bad games so far call for, and a quarter more in all" {
  pace = Pace { sample_size: 16_000 }
  expect limited_to(100).batch_size(pace, 0, 0) == 16_000
  expect limited_to(100).batch_size(pace, 16_000, 9) == 184_000
  expect limited_to(1000).batch_size(pace, 16_000, 999) == 4000
  expect limited_to(100).batch_size(pace, 16_000, 0) == pace.max_size
  expect limited_to(1 << 56).batch_size(pace, 1 << 56, 1) == pace.max_size
}
