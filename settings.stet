// Telling whether a piece was audited with the settings of the auditor that joins it.

part of scoring_log

// What a piece keeps of the auditor that made it. The moves would take 4 KiB, so it only has their
// digest.
type Settings {
  start: State,
  broken: State,
  moves: Digest,
  boundary: Boundary,
  may_finish: [Bool; max_states],
  limit: Size?,
}

type Digest = [u8; 32]

fn Auditor.settings(self) -> Settings {
  Settings {
    start: @rules.start,
    broken: @rules.broken,
    moves: @moves_digest,
    boundary: @boundary,
    may_finish: @may_finish,
    limit: @limit,
  }
}

// Returns the position of the log's earliest piece that has events and other settings.
fn Auditor.first_foreign(self, pieces: [PieceAudit]) -> Size? {
  claim if result is some(at) { @is_first_foreign(pieces, at) }
  claim if result is none {
    every piece in pieces { not @is_foreign(piece) }
  }

  settings = @settings()
  positions = pieces.filter_map(piece => {
    if piece.size > 0 and piece.settings != settings { piece.position } else { none }
  })

  positions.min()
}

// The piece has events, and wasn't audited with this auditor's settings.
spec fn Auditor.is_foreign(self, piece: PieceAudit) -> Bool {
  piece.size > 0 and piece.settings != @settings()
}

// Such a piece begins at `at`, and none begins before it.
spec fn Auditor.is_first_foreign(self, pieces: [PieceAudit], at: Int) -> Bool {
  (any piece in pieces { @is_foreign(piece) and piece.position == at }) and every piece in pieces {
    if @is_foreign(piece) { at <= piece.position }
  }
}

// It's taken from the tables, so it doesn't matter how the moves were declared.
fn digest_of(tables: [StateMap; 256]) -> Digest { sha256.sha256(bytes_of(tables)) }

fn bytes_of(tables: [StateMap; 256]) -> [u8; 256 * max_states] {
  claim every event: u8, state: State { result[event * max_states + state] == tables[event][state] }

  var bytes = [u8(0); 256 * max_states]
  for at in 0..bytes.size { bytes[at] = tables[at / max_states][at % max_states] }
  bytes
}

// The two auditors' settings mean the same, unless their moves differ.
spec fn Auditor.is_set_like(self, other: Auditor) -> Bool {
  @rules.start == other.rules.start
    and @rules.broken == other.rules.broken
    and @boundary == other.boundary
    and @may_finish == other.may_finish
    and @limit == other.limit
}

spec fn Auditor.means_same_as(self, other: Auditor) -> Bool {
  @is_set_like(other) and @rules.tables == other.rules.tables
}

// What one auditor makes of a piece is just as true for another whose settings mean the same.
proof fn reads_alike(auditor: Auditor, other: Auditor, events: [u8], stretch: Stretch) {
  require auditor.means_same_as(other), other.has_read(events, stretch)

  claim auditor.has_read(events, stretch)
}
