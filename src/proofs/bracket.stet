// Why drawing a bracket half by half keeps each team in its slot.
part of bracket

// The bracket is made of the brackets for the two halves of these slots.
spec fn is_drawn(bracket: Bracket, slots: [Bool], rounds: Int) -> Bool {
  decreases rounds
  claim if result { bracket.end() == bracket.first() + teams_in(slots) }

  if slots.size != Int(2).power(rounds) { return false }
  if rounds <= 0 { return slots[0] and bracket is :team(_) }

  top = slots[..slots.size / 2]
  bottom = slots[slots.size / 2..]
  if teams_in(top) == 0 { return is_drawn(bracket, bottom, rounds - 1) }
  if teams_in(bottom) == 0 { return is_drawn(bracket, top, rounds - 1) }

  bracket is :winner_of(decider)
    and decider.round == rounds - 1
    and is_drawn(decider.upper, top, rounds - 1)
    and is_drawn(decider.lower, bottom, rounds - 1)
}

// The rounds after a bracket's last don't matter to it.
proof fn later_rounds_are_ignored(bracket: Bracket, wins_needed: [WinsNeeded], rounds: Int) {
  require 0 <= rounds <= wins_needed.size

  about is_unplayed(bracket, wins_needed[..rounds])
  claim if is_unplayed(bracket, wins_needed[..rounds]) { is_unplayed(bracket, wins_needed) }
}

proof fn halves_meet_last(above: Int, below: Int, round: Int) {
  require round >= 0, 0 <= above < Int(2).power(round) <= below < 2 * Int(2).power(round)
  decreases round
  claim round_between(above, below) == round

  if round > 0 { halves_meet_last(above / 2, below / 2, round - 1) }
}

proof fn halves_are_alike(above: Int, below: Int, round: Int) {
  spec half = Int(2).power(round)

  require round >= 0, 0 <= above < below < half
  decreases round

  claim round_between(half + above, half + below) == round_between(above, below)

  if above / 2 != below / 2 { halves_are_alike(above / 2, below / 2, round - 1) }
}

proof fn meet_by_slot(bracket: Bracket, slots: [Bool], rounds: Int, above: Int, below: Int) {
  require is_drawn(bracket, slots, rounds)
  require 0 <= above < below < slots.size and slots[above] and slots[below]
  decreases rounds

  spec first = bracket.first()
  claim meeting_round(bracket, first + teams_in(slots[..above]), first + teams_in(slots[..below]))
    == round_between(above, below)

  half = slots.size / 2
  top = slots[..half]
  bottom = slots[half..]
  prove rounds > 0 and half == Int(2).power(rounds - 1)
  if below < half {
    prove teams_in(top[..below]) < teams_in(top)
    prove top[..above] == slots[..above] and top[..below] == slots[..below]
    if teams_in(bottom) == 0 {
      meet_by_slot(bracket, top, rounds - 1, above, below)
    } else if bracket is :winner_of(decider) {
      meet_by_slot(decider.upper, top, rounds - 1, above, below)
    }
  } else if above >= half {
    halves_are_alike(above - half, below - half, rounds - 1)
    prove teams_in(bottom) > 0
    prove teams_in(slots[..above]) == teams_in(top) + teams_in(bottom[..above - half])
    prove teams_in(slots[..below]) == teams_in(top) + teams_in(bottom[..below - half])
    if teams_in(top) == 0 {
      meet_by_slot(bracket, bottom, rounds - 1, above - half, below - half)
    } else if bracket is :winner_of(decider) {
      meet_by_slot(decider.lower, bottom, rounds - 1, above - half, below - half)
    }
  } else {
    halves_meet_last(above, below, rounds - 1)
    prove bottom[below - half] and teams_in(bottom) > 0
    prove teams_in(slots[..above]) < teams_in(top) <= teams_in(slots[..below])
  }
}

proof fn drawing_keeps_slots(bracket: Bracket, slots: [Bool], rounds: Int) {
  require is_drawn(bracket, slots, rounds)
  claim keeps_slots(bracket, slots)

  spec first = bracket.first()
  prove every below in 0..slots.size {
    every above in 0..below {
      if slots[above] and slots[below] {
        meeting_round(bracket, first + teams_in(slots[..above]), first + teams_in(slots[..below]))
          == round_between(above, below)
      }
    }
  } by {
    meet_by_slot(bracket, slots, rounds, above, below)
  }
}
