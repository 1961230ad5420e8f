// Why drawing a bracket half by half keeps each team in its slot, and where its matches are listed.
part of bracket

// The bracket is made of the brackets for the two halves of these slots.
spec fn is_drawn(bracket: Bracket, slots: [Bool], rounds: Int) -> Bool {
  decreases rounds
  claim if result { bracket.end() == bracket.first() + teams_in(slots) }

  if slots.size != Int(2).power(rounds) { return false }
  if rounds <= 0 { return slots[0] and bracket is :team(_) }

  top = slots[..slots.size / 2]
  bottom = slots[slots.size / 2..]
  if teams_in(top) == 0 { return is_drawn(bracket, bottom, rounds - 1) }
  if teams_in(bottom) == 0 { return is_drawn(bracket, top, rounds - 1) }

  bracket is :winner_of(decider)
    and decider.round == rounds - 1
    and is_drawn(decider.upper, top, rounds - 1)
    and is_drawn(decider.lower, bottom, rounds - 1)
}

// The rounds after a bracket's last don't matter to it.
proof fn later_rounds_are_ignored(bracket: Bracket, wins_needed: [WinsNeeded], rounds: Int) {
  require 0 <= rounds <= wins_needed.size

  about is_unplayed(bracket, wins_needed[..rounds])
  claim if is_unplayed(bracket, wins_needed[..rounds]) { is_unplayed(bracket, wins_needed) }
}

proof fn halves_meet_last(above: Int, below: Int, round: Int) {
  require round >= 0, 0 <= above < Int(2).power(round) <= below < 2 * Int(2).power(round)
  decreases round
  claim round_between(above, below) == round

  if round > 0 { halves_meet_last(above / 2, below / 2, round - 1) }
}

proof fn halves_are_alike(above: Int, below: Int, round: Int) {
  spec half = Int(2).power(round)

  require round >= 0, 0 <= above < below < half
  decreases round

  claim round_between(half + above, half + below) == round_between(above, below)

  if above / 2 != below / 2 { halves_are_alike(above / 2, below / 2, round - 1) }
}

proof fn meet_by_slot(bracket: Bracket, slots: [Bool], rounds: Int, above: Int, below: Int) {
  require is_drawn(bracket, slots, rounds)
  require 0 <= above < below < slots.size and slots[above] and slots[below]
  decreases rounds

  spec first = bracket.first()
  claim meeting_round(bracket, first + teams_in(slots[..above]), first + teams_in(slots[..below]))
    == round_between(above, below)

  half = slots.size / 2
  top = slots[..half]
  bottom = slots[half..]
  if below < half {
    if teams_in(bottom) == 0 {
      meet_by_slot(bracket, top, rounds - 1, above, below)
    } else if bracket is :winner_of(decider) {
      meet_by_slot(decider.upper, top, rounds - 1, above, below)
    }
  } else if above >= half {
    halves_are_alike(above - half, below - half, rounds - 1)
    if teams_in(top) == 0 {
      meet_by_slot(bracket, bottom, rounds - 1, above - half, below - half)
    } else if bracket is :winner_of(decider) {
      meet_by_slot(decider.lower, bottom, rounds - 1, above - half, below - half)
    }
  } else {
    halves_meet_last(above, below, rounds - 1)
  }
}

proof fn drawing_keeps_slots(bracket: Bracket, slots: [Bool], rounds: Int) {
  require is_drawn(bracket, slots, rounds)
  claim keeps_slots(bracket, slots)

  spec first = bracket.first()
  prove every below in 0..slots.size {
    every above in 0..below {
      if slots[above] and slots[below] {
        meeting_round(bracket, first + teams_in(slots[..above]), first + teams_in(slots[..below]))
          == round_between(above, below)
      }
    }
  } by {
    meet_by_slot(bracket, slots, rounds, above, below)
  }
}

// This match is one that the team may play in before that round.
pub spec fn Match.is_on_way(self, round: Int, team: Team) -> Bool {
  @round < round and @upper.first() <= team < @lower.end()
}

proof fn matches_are_inside(bracket: Bracket) {
  claim every listed in matches_in(bracket) {
    bracket.first() <= listed.first
      and listed.end <= bracket.end()
      and listed.round < height(bracket)
  }

  if bracket is :winner_of(decider) {
    matches_are_inside(decider.upper)
    matches_are_inside(decider.lower)
  }
}

// Where `matches_in` lists the last match on a team's way to a round, or -1 if there's none.
pub spec fn last_on_way(bracket: Bracket, round: Int, team: Team) -> Int {
  claim -1 <= result < matches_in(bracket).size

  :winner_of(decider) = bracket else return -1
  if decider.round < round { return matches_in(bracket).size - 1 }
  if team < decider.upper.end() { return last_on_way(decider.upper, round, team) }
  at = last_on_way(decider.lower, round, team)
  if at < 0 { -1 } else { matches_in(decider.upper).size + at }
}

pub proof fn last_on_way_decides(bracket: Bracket, round: Int, team: Team) {
  require bracket.has(team)

  spec matches = matches_in(bracket)
  spec at = last_on_way(bracket, round, team)
  claim every later in at + 1..matches.size { not matches[later].is_on_way(round, team) }
  claim if at < 0 {
    part_before(bracket, round, team) == :team(team)
  } else {
    part_before(bracket, round, team) == :winner_of(matches[at])
      and matches[at].is_on_way(round, team)
  }

  if bracket is :winner_of(decider) {
    // No match in the other half is on the team's way.
    matches_are_inside(decider.lower)
    matches_are_inside(decider.upper)
    if team < decider.upper.end() {
      last_on_way_decides(decider.upper, round, team)
    } else {
      last_on_way_decides(decider.lower, round, team)
    }
  }
}

// Each way of finishing has one of a fixture's teams win it.
pub proof fn fixture_splits_finishes(finish: Bracket, start: Bracket, next: Fixture) {
  require next.is_in(start)
  claim is_finish_of(finish, start)
    == (is_finish_of(finish, played(start, next.result(true)))
      or is_finish_of(finish, played(start, next.result(false))))

  if start is :winner_of(was) and finish is :winner_of(now) {
    playing_is_mutual(was.upper, next.above, next.below)
    if are_playing(was.upper, next.above, next.below) {
      fixture_splits_finishes(now.upper, was.upper, next)
    } else if are_playing(was.lower, next.above, next.below) {
      fixture_splits_finishes(now.lower, was.lower, next)
    }
  }
}

proof fn playing_is_mutual(bracket: Bracket, one: Team, other: Team) {
  claim are_playing(bracket, one, other) == are_playing(bracket, other, one)
}

pub proof fn is_its_own_finish(bracket: Bracket) {
  require bracket.winner() is not none
  claim is_finish_of(bracket, bracket)
}
