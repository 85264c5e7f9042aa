import runtime

// Counts a test's steps, which are the same on every run, as times aren't.
fn steps_to_audit(auditor: Auditor, piece: [u8]) -> Int {
  before = runtime.read(:test_steps) else panic("a test counts its steps")
  _ = auditor.audit_piece(0, piece)
  (runtime.read(:test_steps) else panic("a test counts its steps")) - before
}

test "a limit of 100 saves over half the work on a piece of games with CR LF line ends" {
  piece = games.invent(1, piece_size).replace("\n", "\r\n")
  auditor = football.auditor()
  expect 2 * steps_to_audit(auditor.with_limit(100), piece) < steps_to_audit(auditor, piece)
}
