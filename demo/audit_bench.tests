import runtime

// Counts a test's steps, which are the same on every run, as times aren't.
fn steps_to_audit(auditor: Auditor, piece: [u8]) -> Int {
  before = runtime.read(:test_steps) else panic("a test counts its steps")
  _ = auditor.audit_piece(0, piece)
  (runtime.read(:test_steps) else panic("a test counts its steps")) - before
}

test "a limit of 100 saves over half the work on a piece of games with CR LF line ends" {
  piece = games.invent(1, piece_size).replace("\n", "\r\n")
  auditor = football.auditor()
  expect 2 * steps_to_audit(auditor.with_limit(100), piece) < steps_to_audit(auditor, piece)
}

test "a piece of bad games costs little more than those that are wanted, however long they are" {
  pass_count = each(0, 200, 1500, 5000)
  game = "(k{"p".repeat(pass_count)}|k)\r\n"
  piece = game.repeat(piece_size / game.size + 2).bytes[game.size / 2..]
  auditor = football.auditor()
  for wanted in [1, 10, 100, 250] {
    allowed = piece.first_items(3 * wanted * game.size / 2 + 32 * 1024)
    if allowed.size == piece.size { continue }
    expect steps_to_audit(auditor.with_limit(wanted), piece) < steps_to_audit(auditor, allowed)
  }
}
