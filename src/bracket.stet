// Who plays whom, and how far the real results have got.
import ./series { WinsNeeded }

// Teams are numbered from 0, from the top of the bracket down.
pub type Team = Size

// Rounds are numbered from 0, so the final has the highest number.
pub type Round = Size

// A whole bracket, or a part of one. A bye isn't a match, so a team that has one just enters the
// tree in a later round.
pub type Bracket = team(Team) | winner_of(Match)

// A single game or a series, between the winners of two parts of the bracket.
pub type Match {
  pub readonly round: Round,
  pub readonly upper: Bracket,
  pub readonly lower: Bracket,
  pub readonly upper_needs: WinsNeeded,
  pub readonly lower_needs: WinsNeeded,
  pub readonly winner: Team?,
  first: Team,
  end: Size,
}
  // No team is in both halves.
  claim @first == @upper.first() and @upper.end() == @lower.first() and @lower.end() == @end
  claim @first < @lower.first() < @end
  claim @upper.ends_before(@round) and @lower.ends_before(@round)

  // A match is only won once both of its teams are known, and by one of them.
  claim if @winner is some(team) {
    @upper.winner() is some(above)
      and @lower.winner() is some(below)
      and (team == above or team == below)
      and @first <= team < @end
  }

// A bracket's teams are `first()..end()`.
pub fn Bracket.first(self) -> Team {
  match self {
    :team(team) => team
    :winner_of(decider) => decider.first
  }
}

pub fn Bracket.end(self) -> Int {
  match self {
    :team(team) => team + 1
    :winner_of(decider) => decider.end
  }
}

pub fn Bracket.has(self, team: Team) -> Bool { @first() <= team < @end() }

pub fn Bracket.ends_before(self, round: Round) -> Bool {
  match self {
    :team(_) => true
    :winner_of(decider) => decider.round < round
  }
}

// The team that has come through, if that's settled.
pub fn Bracket.winner(self) -> Team? {
  match self {
    :team(team) => team
    :winner_of(decider) => decider.winner
  }
}

// Builds a bracket with no results. Each slot holds a team if it's true, and a bye if it's false.
// `wins_needed` has an item for each round. Returns none if there are only byes.
pub fn draw(slots: [Bool], wins_needed: [WinsNeeded], first: Team = 0) -> Bracket? {
  claim if result is some(drawn) {
    drawn.first() == first and drawn.ends_before(wins_needed.size)
  }

  needs = wins_needed.last() else {
    [is_team] = slots else panic("a bracket of n rounds has 2^n slots")
    return if is_team { :team(first) } else { none }
  }

  round = wins_needed.size - 1
  half = slots.size / 2
  upper = draw(slots[..half], wins_needed[..round], first)
    else return draw(slots[half..], wins_needed[..round], first)
  lower = draw(slots[half..], wins_needed[..round], upper.end()) else return upper
  end = lower.end()
  :winner_of(Match {
    round,
    upper,
    lower,
    upper_needs: needs,
    lower_needs: needs,
    winner: none,
    first,
    end,
  })
}
