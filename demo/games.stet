// Invents football logs that break no rule.

import random
import ./football { Event }

fn add(edit log: List<u8>, event: Event) { log.push(event.byte) }

// Returns true if a goal was scored.
fn play_event(edit log: List<u8>, edit rng: random.Rng) -> Bool {
  event: Event = match rng.below(4000) {
    0..=5 => :goal
    6 => :penalty
    7..=26 => :substitution
    27..=86 => :miss
    87..=486 => :tackle
    else => :pass
  }

  add(edit log, event)
  if event is not :penalty { return event is :goal }
  take_penalty(edit log, edit rng)
}

fn take_penalty(edit log: List<u8>, edit rng: random.Rng) -> Bool {
  is_goal = rng.below(4) > 0
  add(edit log, if is_goal { :goal } else { :miss })
  is_goal
}

// Returns the home side's goals, less the away side's.
fn play_half(edit log: List<u8>, edit rng: random.Rng, event_count: Int) -> Int {
  var lead = 0
  add(edit log, :kick_off)
  for _ in 0..event_count {
    if play_event(edit log, edit rng) {
      lead += if rng.below(2) == 0 { 1 } else { -1 }
      add(edit log, :kick_off)
    }
  }

  lead
}

fn play_two_halves(edit log: List<u8>, edit rng: random.Rng, event_count: Int) -> Int {
  lead = play_half(edit log, edit rng, event_count)
  add(edit log, :interval)
  lead + play_half(edit log, edit rng, event_count)
}

fn shoot_out(edit log: List<u8>, edit rng: random.Rng) {
  var lead = 0, rounds = 0
  while rounds < 5 or lead == 0 {
    lead += Int(take_penalty(edit log, edit rng))
    lead -= Int(take_penalty(edit log, edit rng))
    rounds += 1
  }
}

fn play_game(edit log: List<u8>, edit rng: random.Rng) {
  add(edit log, :new_game)
  half_length = rng.between(600, 900)
  if play_two_halves(edit log, edit rng, half_length) == 0 {
    add(edit log, :interval)
    if play_two_halves(edit log, edit rng, half_length / 3) == 0 {
      add(edit log, :interval)
      shoot_out(edit log, edit rng)
    }
  }

  add(edit log, :final_whistle)
  add(edit log, :line_end)
}

// Returns whole games, with at least `size` events in all.
pub fn invent(seed: Int, size: Size) -> List<u8> {
  var rng = random.new(seed), log = List<u8>()
  while log.size < size { play_game(edit log, edit rng) }
  log
}
