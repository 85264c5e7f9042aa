// A sample sport: knockout football, with extra time and a shoot-out. It uses all sixteen states.
// Events are printable bytes, so a log reads as text, with a game on each line.

import scoring_log { Auditor, Move, Rules, State }

pub table Phase  | description: Str {
  full_time      | "after the final whistle"
  first_restart  | "before a kick-off in the first half"
  first_half     | "in the first half"
  first_penalty  | "while a first-half penalty waits to be taken"
  second_restart | "before a kick-off in the second half"
  second_half    | "in the second half"
  second_penalty | "while a second-half penalty waits to be taken"
  third_restart  | "before a kick-off in the first half of extra time"
  third_half     | "in the first half of extra time"
  third_penalty  | "while a penalty in the first half of extra time waits to be taken"
  fourth_restart | "before a kick-off in the second half of extra time"
  fourth_half    | "in the second half of extra time"
  fourth_penalty | "while a penalty in the second half of extra time waits to be taken"
  home_kick      | "at the home side's turn in the shoot-out"
  away_kick      | "at the away side's turn in the shoot-out"
  broken         | "after an impossible event"
}

pub fn Phase.state(self) -> State { State(Int(self)) }

pub fn Phase.of_state(state: State) -> Phase { Phase.all[state] }

pub table Event | byte: u8 | description: Str {
  new_game      | '('      | "the start of a game"
  kick_off      | 'k'      | "a kick-off"
  pass          | 'p'      | "a pass"
  tackle        | 't'      | "a tackle"
  miss          | 'x'      | "a missed shot"
  goal          | 'G'      | "a goal"
  penalty       | 'P'      | "the award of a penalty"
  substitution  | 's'      | "a substitution"
  interval      | '|'      | "the end of a half"
  final_whistle | ')'      | "the final whistle"
  line_end      | '\n'     | "the end of a line"
}

fn allow(from: Phase, events: [Event], to: Phase) -> List<Move> {
  events.map(event => Move { from: from.state(), event: event.byte, to: to.state() })
}

// Every half has the same moves, and is followed by `next`.
fn half(restart: Phase, play: Phase, penalty: Phase, next: Phase) -> List<Move> {
  allow(restart, [:substitution], restart)
    + allow(restart, [:kick_off], play)
    + allow(play, [:pass, :tackle, :miss, :substitution], play)
    + allow(play, [:goal], restart)
    + allow(play, [:penalty], penalty)
    + allow(penalty, [:goal], restart)
    + allow(penalty, [:miss], play)
    + allow(restart, [:interval], next)
    + allow(play, [:interval], next)
}

pub fn moves() -> List<Move> {
  var all = allow(:full_time, [:line_end], :full_time)
  all += allow(:full_time, [:new_game], :first_restart)
  all += half(:first_restart, :first_half, :first_penalty, next: :second_restart)
  all += half(:second_restart, :second_half, :second_penalty, next: :third_restart)
  all += half(:third_restart, :third_half, :third_penalty, next: :fourth_restart)
  all += half(:fourth_restart, :fourth_half, :fourth_penalty, next: :home_kick)
  all += allow(:home_kick, [:goal, :miss], :away_kick)
  all += allow(:away_kick, [:goal, :miss], :home_kick)

  endings: List<Phase> = [
    :second_restart,
    :second_half,
    :fourth_restart,
    :fourth_half,
    :home_kick,
    :away_kick,
  ]
  all + endings.flat_map(phase => allow(phase, [:final_whistle], :full_time))
}

pub fn rules() -> Rules {
  Rules.new(Phase.full_time.state(), Phase.broken.state(), moves())
}

// A line end closes a game, which has to finish after the final whistle.
pub fn auditor() -> Auditor {
  Auditor.new(rules(), :closes(Event.line_end.byte), finishing: [Phase.full_time.state()])
}
