// Who plays whom, and how far the real results have got.
part proofs/bracket

import ./series { WinsNeeded }

// Teams are numbered from 0, from the top of the bracket down.
pub type Team = Size

// Rounds are numbered from 0, so the final has the highest number.
pub type Round = Size

// A whole bracket, or a part of one. A bye isn't a match, so a team that has one just enters the
// tree in a later round.
pub type Bracket = team(Team) | winner_of(Match)

// A single game or a series, between the winners of two parts of the bracket.
pub type Match {
  pub readonly round: Round,
  pub readonly upper: Bracket,
  pub readonly lower: Bracket,
  pub readonly upper_needs: WinsNeeded,
  pub readonly lower_needs: WinsNeeded,
  pub readonly winner: Team?,
  first: Team,
  end: Size,
}
  // No team is in both halves.
  claim @first == @upper.first() and @upper.end() == @lower.first() and @lower.end() == @end
  claim @first < @lower.first() < @end
  claim @upper.ends_before(@round) and @lower.ends_before(@round)

  // A match is only won once both of its teams are known, and by one of them.
  claim if @winner is some(team) {
    @upper.winner() is some(above)
      and @lower.winner() is some(below)
      and (team == above or team == below)
      and @first <= team < @end
  }

// A bracket's teams are `first()..end()`.
pub fn Bracket.first(self) -> Team {
  match self {
    :team(team) => team
    :winner_of(decider) => decider.first
  }
}

pub fn Bracket.end(self) -> Int {
  match self {
    :team(team) => team + 1
    :winner_of(decider) => decider.end
  }
}

pub fn Bracket.has(self, team: Team) -> Bool { @first() <= team < @end() }

pub fn Bracket.ends_before(self, round: Round) -> Bool {
  match self {
    :team(_) => true
    :winner_of(decider) => decider.round < round
  }
}

pub spec fn height(bracket: Bracket) -> Int {
  claim result >= 0

  :winner_of(decider) = bracket else return 0
  decider.round + 1
}

// The team that has come through, if that's settled.
pub fn Bracket.winner(self) -> Team? {
  match self {
    :team(team) => team
    :winner_of(decider) => decider.winner
  }
}

// The team in slot n has the number `teams_in(slots[..n])`.
pub spec fn teams_in(slots: [Bool]) -> Int { slots.count(is_team => is_team) }

// The round in which two slots meet: neighbors first, then neighboring pairs, and so on.
pub spec fn round_between(above: Int, below: Int) -> Int {
  decreases below

  if below <= 0 or above / 2 == below / 2 { 0 } else { 1 + round_between(above / 2, below / 2) }
}

// The round of the one match in which two teams could meet. `above` has the lower number.
pub spec fn meeting_round(bracket: Bracket, above: Int, below: Int) -> Int {
  :winner_of(decider) = bracket else return -1
  if below < decider.upper.end() { return meeting_round(decider.upper, above, below) }
  if above >= decider.upper.end() { return meeting_round(decider.lower, above, below) }
  decider.round
}

// The bracket has just the teams in these slots, and any two of them meet where their slots do.
pub spec fn keeps_slots(bracket: Bracket, slots: [Bool]) -> Bool {
  first = bracket.first()
  bracket.end() == first + teams_in(slots) and every below in 0..slots.size {
    every above in 0..below {
      if slots[above] and slots[below] {
        meeting_round(bracket, first + teams_in(slots[..above]), first + teams_in(slots[..below]))
          == round_between(above, below)
      }
    }
  }
}

// No game has been played, and each match is as long as its round's series.
pub spec fn is_unplayed(bracket: Bracket, wins_needed: [WinsNeeded]) -> Bool {
  :winner_of(decider) = bracket else return true
  decider.winner is none
    and wins_needed.get(decider.round) == decider.upper_needs
    and decider.lower_needs == decider.upper_needs
    and is_unplayed(decider.upper, wins_needed)
    and is_unplayed(decider.lower, wins_needed)
}

// Builds a bracket with no results. Each slot holds a team if it's true, and a bye if it's false.
// `wins_needed` has an item for each round. Returns none if there are only byes.
pub fn draw(slots: [Bool], wins_needed: [WinsNeeded], first: Team = 0) -> Bracket? {
  claim if result is some(drawn) {
    drawn.first() == first and drawn.ends_before(wins_needed.size)
  }

  claim slots.size == Int(2).power(wins_needed.size)
  claim (result is none) == (teams_in(slots) == 0)
  claim if result is some(drawn) { is_unplayed(drawn, wins_needed) }
  claim if result is some(drawn) { is_drawn(drawn, slots, wins_needed.size) }
  claim if result is some(drawn) { keeps_slots(drawn, slots) } by {
    if result is some(drawn) { drawing_keeps_slots(drawn, slots, wins_needed.size) }
  }

  needs = wins_needed.last() else {
    [is_team] = slots else panic("a bracket of n rounds has 2^n slots")
    return if is_team { :team(first) } else { none }
  }

  round = wins_needed.size - 1
  half = slots.size / 2
  upper = draw(slots[..half], wins_needed[..round], first)
    else return draw(slots[half..], wins_needed[..round], first)
  lower = draw(slots[half..], wins_needed[..round], upper.end()) else return upper
  end = lower.end()
  :winner_of(Match {
    round,
    upper,
    lower,
    upper_needs: needs,
    lower_needs: needs,
    winner: none,
    first,
    end,
  })
}

// Some match that the team played in was won by its rival.
pub spec fn has_lost(bracket: Bracket, team: Team) -> Bool {
  claim if result { bracket.has(team) }
  claim if bracket.winner() is some(winner) { result == (bracket.has(team) and team != winner) }

  :winner_of(decider) = bracket else return false
  played = decider.upper.winner() == team or decider.lower.winner() == team
  (played and decider.winner is some(winner) and winner != team)
    or has_lost(decider.upper, team)
    or has_lost(decider.lower, team)
}

// The teams that may yet come through this part of the bracket, from the top down.
pub spec fn still_in(bracket: Bracket) -> [Team] {
  claim every team in result { bracket.has(team) and not has_lost(bracket, team) }
  claim every team in bracket.first()..bracket.end() { has_lost(bracket, team) or result.has(team) }
  claim every j in 0..result.size {
    every i in 0..j { result[i] < result[j] }
  }

  :winner_of(decider) = bracket else return [bracket.first()]
  if decider.winner is some(team) { return [team] }
  still_in(decider.upper) + still_in(decider.lower)
}

// The half of a match that a team comes from, and the half that its rival does.
pub spec fn Match.half_of(self, team: Team) -> Bracket {
  if team < @upper.end() { @upper } else { @lower }
}

pub spec fn Match.half_against(self, team: Team) -> Bracket {
  if team < @upper.end() { @lower } else { @upper }
}

pub spec fn Match.needs(self, team: Team) -> Int {
  if team < @upper.end() { @upper_needs } else { @lower_needs }
}

// The part of the bracket that a team has to come through to reach a round.
pub spec fn part_before(bracket: Bracket, round: Int, team: Team) -> Bracket {
  claim if bracket.has(team) { result.has(team) }

  :winner_of(decider) = bracket else return bracket
  if decider.round < round { return bracket }
  if team < decider.upper.end() {
    part_before(decider.upper, round, team)
  } else {
    part_before(decider.lower, round, team)
  }
}

// The team is drawn for a match in this round, and no result rules out its winning that.
pub spec fn can_win(bracket: Bracket, round: Int, team: Team) -> Bool {
  part = part_before(bracket, round + 1, team)
  part is :winner_of(decider) and decider.round == round and not has_lost(part, team)
}

// Every match, each after those that lead to it.
pub spec fn matches_in(bracket: Bracket) -> [Match] {
  :winner_of(decider) = bracket else return []
  matches_in(decider.upper) + matches_in(decider.lower) + [decider]
}

// The two teams have both reached the same match, and it isn't over.
pub spec fn are_playing(bracket: Bracket, one: Team, other: Team) -> Bool {
  claim if result {
    one != other and not has_lost(bracket, one) and not has_lost(bracket, other)
  }

  claim if result {
    bracket.has(one) and bracket.has(other) and bracket.winner() is none
  }

  :winner_of(decider) = bracket else return false
  above = decider.upper.winner()
  below = decider.lower.winner()
  meet_here = (above == one and below == other) or (above == other and below == one)
  (meet_here and decider.winner is none)
    or are_playing(decider.upper, one, other)
    or are_playing(decider.lower, one, other)
}

pub fn Bracket.is_out(self, team: Team) -> Bool {
  claim result == has_lost(self, team)

  :winner_of(decider) = self else return false
  if not @has(team) { return false }
  if decider.winner is some(winner) { return winner != team }
  decider.upper.is_out(team) or decider.lower.is_out(team)
}

// A result is of one game, or of a whole series whatever its score.
pub type Extent = game | series

pub data Result { winner: Team, loser: Team, extent: Extent }

pub type Refusal =
  | same_team
  | already_out(Team)
  | not_there_yet(Team, Round)  // The two can only meet in this round, which one has yet to reach.

// How a match stands after a result. It's over if the winner needs no more games.
pub data SeriesScore { round: Round, winner_needs: Size, loser_needs: WinsNeeded }

// The bracket after a result, which counts only in the match that its two teams are playing. That
// ends if the winner needed just this game, or if the result is of the whole series.
pub spec fn played(bracket: Bracket, real: Result) -> Bracket {
  claim result.first() == bracket.first() and result.end() == bracket.end()
  claim match (bracket, result) {
    (:winner_of(was), :winner_of(now)) => now.round == was.round
    else => result == bracket
  }

  :winner_of(decider) = bracket else return bracket
  if not are_playing(bracket, real.winner, real.loser) { return bracket }

  var after = decider
  if are_playing(decider.upper, real.winner, real.loser) {
    after.upper = played(decider.upper, real)
  } else if are_playing(decider.lower, real.winner, real.loser) {
    after.lower = played(decider.lower, real)
  } else if real.extent == :game and decider.upper.has(real.winner) and decider.upper_needs > 1 {
    after.upper_needs -= 1
  } else if real.extent == :game and decider.lower.has(real.winner) and decider.lower_needs > 1 {
    after.lower_needs -= 1
  } else {
    after.winner = real.winner
  }

  :winner_of(after)
}

// Enters a real result.
pub fn Bracket.record(edit self, real: Result) -> SeriesScore {
  require @has(real.winner) and @has(real.loser)

  claim succeeds == are_playing(old self, real.winner, real.loser)
  claim if fails { self == old self }
  claim self == played(old self, real)

  // No team plays itself, or plays on after it's been knocked out.
  claim if succeeds {
    real.winner != real.loser
      and not has_lost(old self, real.winner)
      and not has_lost(old self, real.loser)
  }

  // A result can only knock out its loser, and a whole series always does.
  claim every team: Team {
    if team != real.loser { has_lost(self, team) == has_lost(old self, team) }
  }

  claim if succeeds and real.extent == :series { has_lost(self, real.loser) }

  // No team moves.
  claim every above: Team {
    every below: Team {
      meeting_round(self, above, below) == meeting_round(old self, above, below)
    }
  }

  claim @first() == (old self).first() and @end() == (old self).end()
  claim every round: Round { @ends_before(round) == (old self).ends_before(round) }

  if real.winner == real.loser { fail Refusal.same_team }
  if @is_out(real.winner) { fail Refusal.already_out(real.winner) }
  if @is_out(real.loser) { fail Refusal.already_out(real.loser) }

  :winner_of(decider) = edit self else panic("two teams have a match above them")
  match (decider.upper.has(real.winner), decider.upper.has(real.loser)) {
    (true, true) => return decider.upper.record(real)
    (false, false) => return decider.lower.record(real)
    else => {}
  }

  above = min(real.winner, real.loser)
  below = max(real.winner, real.loser)
  if decider.upper.winner() != above { fail Refusal.not_there_yet(above, decider.round) }
  if decider.lower.winner() != below { fail Refusal.not_there_yet(below, decider.round) }

  loser_needs = if real.loser == above { decider.upper_needs } else { decider.lower_needs }
  edit needs = if real.winner == above { decider.upper_needs } else { decider.lower_needs }
  winner_needs = if real.extent == :series { 0 } else { needs - 1 }
  if winner_needs > 0 { needs = winner_needs } else { decider.winner = real.winner }
  SeriesScore { round: decider.round, winner_needs, loser_needs }
}

// A way of finishing is the same bracket with every match over, and with each winner that's known
// now. Chances don't come into it.
pub spec fn is_finish_of(finish: Bracket, start: Bracket) -> Bool {
  claim if result {
    finish.first() == start.first() and finish.end() == start.end() and finish.winner() is not none
  }

  :winner_of(was) = start else return finish == start
  :winner_of(now) = finish else return false
  now.round == was.round
    and now.winner is not none
    and (was.winner is none or now.winner == was.winner)
    and is_finish_of(now.upper, was.upper)
    and is_finish_of(now.lower, was.lower)
}

// This match, once its halves have finished in these ways and the first one's team has won it.
pub spec fn Match.won(self, half: Bracket, other: Bracket) -> Bracket {
  if is_finish_of(half, @upper) and is_finish_of(other, @lower) {
    :winner_of(Match { ..self, upper: half, lower: other, winner: half.winner() })
  } else if is_finish_of(half, @lower) and is_finish_of(other, @upper) {
    :winner_of(Match { ..self, upper: other, lower: half, winner: half.winner() })
  } else {
    :winner_of(self)
  }
}

pub fn Bracket.matches_left(self) -> Size {
  claim result == matches_in(self).count(listed => listed.winner is none)

  :winner_of(decider) = self else return 0
  earlier = decider.upper.matches_left() + decider.lower.matches_left()
  if decider.winner is none { earlier + 1 } else { earlier }
}

// A match that both teams have reached, and that isn't over.
pub data Fixture {
  round: Round,
  above: Team,
  below: Team,
  upper_needs: WinsNeeded,
  lower_needs: WinsNeeded,
}

pub spec fn Fixture.is_in(self, bracket: Bracket) -> Bool {
  @above < @below
    and are_playing(bracket, @above, @below)
    and @round == meeting_round(bracket, @above, @below)
}

// The result that ends the match.
pub fn Fixture.result(self, upper_wins: Bool) -> Result {
  (winner, loser) = if upper_wins { (@above, @below) } else { (@below, @above) }
  Result { winner, loser, extent: :series }
}

// The topmost match that can be played now, or none if they're all over.
pub fn Bracket.next_fixture(self) -> Fixture? {
  claim (result is none) == (@winner() is not none)
  claim if result is some(next) { next.is_in(self) }

  :winner_of(decider) = self else return none
  if decider.winner is not none { return none }

  above = decider.upper.winner() else return decider.upper.next_fixture()
  below = decider.lower.winner() else return decider.lower.next_fixture()
  Fixture {
    round: decider.round,
    above,
    below,
    upper_needs: decider.upper_needs,
    lower_needs: decider.lower_needs,
  }
}
