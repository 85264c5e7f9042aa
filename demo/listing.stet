// Listing a football log's bad games without running out of memory.

import scoring_log { Auditor, Report }
import ./football

// The bytes that each bad game takes in a report.
const bad_game_size = 40

// An auditor doesn't say what its limit is, so this remembers it. Giving the limit anew for each
// log would copy the auditor, which takes as long as reading and auditing a small file.
pub type Lister { auditor: Auditor, limit: Size? }

pub fn Lister.new(limit: Size?) -> Lister {
  var auditor = football.auditor()
  if limit is some(count) { auditor = auditor.with_limit(count) }
  Lister { auditor, limit }
}

// Returns none if the log and the bad games that are to be listed would take over `room` bytes.
pub fn Lister.audit(self, log: [u8], room: Size) -> Report? {
  if log.size > room { return none }

  fitting = (room - log.size) / bad_game_size
  if @most_listed(log.size) <= fitting { return @auditor.audit(log) }

  // There may be more bad games than fit, so the audit stops at the first that doesn't.
  report = @auditor.with_limit(fitting + 1).audit(log)
  if report.is_limit_reached { none } else { report }
}

// Every game has an event, so a log has no more bad games than its size.
fn Lister.most_listed(self, log_size: Size) -> Size {
  if @limit is some(limit) { min(limit, log_size) } else { log_size }
}
