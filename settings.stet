// Telling whether a piece was audited with the settings of the auditor that joins it.

part of scoring_log

// The two auditors' settings mean the same, unless their moves differ.
spec fn Auditor.is_set_like(self, other: Auditor) -> Bool {
  @rules.start == other.rules.start
    and @rules.broken == other.rules.broken
    and @boundary == other.boundary
    and @may_finish == other.may_finish
    and @limit == other.limit
}
