// Auditing the pieces of a log separately, and joining the results.

part of scoring_log

// All that a report needs from a piece, so its events are never needed again. Only an auditor with
// the same settings can join it.
pub type PieceAudit {
  pub readonly position: Size,
  pub readonly size: Size,
  settings: Settings,
  stretch: Stretch,
}
  claim @stretch.size() <= @size and @stretch.fits()

// Audits the piece that has `position` events before it. That needs nothing from the rest of the
// log, so pieces can be audited in any order, on any thread. A large one is shared with any cores
// that are idle.
pub fn Auditor.audit_piece(self, position: Size, piece: [u8]) -> PieceAudit {
  claim result.position == position and result.size == piece.size
  claim result.settings == @settings() and @has_read(piece, result.stretch)
  claim never panics
  claim terminates

  stretch = @read_in_batches(piece, :piece, Pace.for_piece(piece.size))
  PieceAudit { position, size: piece.size, settings: @settings(), stretch }
}

// Why a join is refused. It has the earliest position that the pieces don't cover as they should
// (coverage.stet). If they do cover the log just once, it has the position of the earliest piece
// that doesn't have the join's settings (settings.stet).
pub type BadCover = missing(Size) | covered_twice(Size) | beyond_end(Size) | other_settings(Size)

pub fn BadCover.position(self) -> Size {
  match self {
    :missing(position)
      | :covered_twice(position)
      | :beyond_end(position)
      | :other_settings(position) => position
  }
}

BadCover is Shown {
  fn text(self) -> Text {
    match self {
      :missing(position) => "no piece covers position {position}"
      :covered_twice(position) => "more than one piece covers position {position}"
      :beyond_end(position) => "a piece covers position {position}, which is beyond the log's end"
      :other_settings(position) =>
        "the piece at position {position} was audited with other settings"
    }
  }
}

fn BadCover.of(flaw: Flaw) -> BadCover {
  match flaw.kind {
    :gap => :missing(flaw.position)
    :overlap => :covered_twice(flaw.position)
    :overrun => :beyond_end(flaw.position)
  }
}

// The number of pieces that hold the position `at`.
spec fn holders(pieces: [PieceAudit], at: Int) -> Int {
  pieces.count(piece => piece.position <= at < piece.position + piece.size)
}

// Each piece that has events, and lies within the log, is this auditor's audit of the events there.
spec fn Auditor.are_pieces_of(self, log: [u8], pieces: [PieceAudit]) -> Bool {
  every piece in pieces {
    if piece.size > 0 and piece.position + piece.size <= log.size {
      @has_read(log[piece.position..piece.position + piece.size], piece.stretch)
    }
  }
}

// Joins the audits of a log's pieces, which may be in any order. Fails unless they cover the log
// exactly once and have this auditor's settings, even when the limit is reached before the place
// that's wrong.
pub fn Auditor.join(self, pieces: [PieceAudit], log_size: Size) -> Report fails BadCover {
  claim if succeeds or fails :other_settings(_) {
    every at: Size { holders(pieces, at) == Int(at < log_size) }
  }

  claim if fails :missing(at) { at < log_size and holders(pieces, at) == 0 }
  claim if fails :covered_twice(at) { at < log_size and holders(pieces, at) > 1 }
  claim if fails :beyond_end(at) { at >= log_size and holders(pieces, at) > 0 }
  claim if fails refusal {
    every at in 0..refusal.position() { holders(pieces, at) == Int(at < log_size) }
  }

  claim if succeeds {
    every piece in pieces { not @is_foreign(piece) }
  }

  claim if fails :other_settings(at) { @is_first_foreign(pieces, at) }
  claim if succeeds {
    every log: [u8] {
      if log.size == log_size and @are_pieces_of(log, pieces) { @is_audit(log, result) }
    }
  }

  claim never panics
  claim terminates

  spans = List.filled_by(pieces.size, index => {
    Span { index, position: pieces[index].position, size: pieces[index].size }
  })

  ordered = in_log_order(spans, log_size) catch flaw { fail BadCover.of(flaw) }
  if @first_foreign(pieces) is some(position) { fail :other_settings(position) }

  var tally = @new_tally()
  for k, span in ordered {
    // `tally` covers the pieces before this one.
    invariant tally.size() <= end_before(ordered, k) and tally.fits()
    invariant every log: [u8] {
      if log.size == log_size and @are_pieces_of(log, pieces) {
        @is_tally(log[..end_before(ordered, k)], tally)
      }
    }

    @extend(edit tally, pieces[span.index].stretch)
    if @is_enough(tally.report.bad_games.size) { break }
  }

  @finish(tally)
}
