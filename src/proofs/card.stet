// Why a card's whole numbers are the scores in scoring.stet, and why no finish beats its best runs.
part of card

// The top of what's been earned, out of the stakes' `parts`.
pub spec fn Card.total(self, part: Bracket, pool: Pool, stakes: Stakes) -> Int {
  :winner_of(decider) = part else return 0
  earlier = @total(decider.upper, pool, stakes) + @total(decider.lower, pool, stakes)
  winner = decider.winner else return earlier
  loser = decider.half_against(winner).winner() else never
  earlier + @gain(decider.round, winner, loser, pool, stakes)
}

pub spec fn Card.gain(
  self,
  round: Round,
  winner: Team,
  loser: Team,
  pool: Pool,
  stakes: Stakes,
) -> Int {
  if @backs(round, winner) { stakes.award_top(pool, round, winner, loser) } else { 0 }
}

pub proof fn total_is_earned(card: Card, picks: [Pick], part: Bracket, pool: Pool, stakes: Stakes) {
  require card.is_for(picks), stakes.have_prizes_of(pool), part.ends_before(pool.rounds.size)
  claim earned(pool, part, picks).amounts_to(card.total(part, pool, stakes), stakes.parts.value())

  if part is :winner_of(decider) {
    total_is_earned(card, picks, decider.upper, pool, stakes)
    total_is_earned(card, picks, decider.lower, pool, stakes)
    upper = earned(pool, decider.upper, picks)
    lower = earned(pool, decider.lower, picks)
    upper_top = card.total(decider.upper, pool, stakes)
    lower_top = card.total(decider.lower, pool, stakes)
    ratio.add(upper, lower, upper_top, lower_top, stakes.parts.value())
    if decider.winner is some(winner) and decider.half_against(winner).winner() is some(loser) {
      awards_are_right(pool, stakes, decider.round, winner, loser)
    }
  }
}

pub proof fn points_are_kept(
  card: Card,
  finish: Bracket,
  start: Bracket,
  pool: Pool,
  stakes: Stakes,
) {
  require is_finish_of(finish, start)
  claim card.total(start, pool, stakes) <= card.total(finish, pool, stakes)
  claim if start.winner() is not none {
    card.total(start, pool, stakes) == card.total(finish, pool, stakes)
  }

  if start is :winner_of(was) and finish is :winner_of(now) {
    points_are_kept(card, now.upper, was.upper, pool, stakes)
    points_are_kept(card, now.lower, was.lower, pool, stakes)
  }
}

// The run's own finish brings its team through, with its score.
spec fn Card.can_reach(self, run: Run, part: Bracket, pool: Pool, stakes: Stakes) -> Bool {
  is_finish_of(run.finish, part)
    and run.finish.winner() == run.team
    and @total(run.finish, pool, stakes) == run.score.value()
}

spec fn covers(runs: [Run], team: Team?, score: Int) -> Bool {
  any run in runs { team == run.team and score <= run.score.value() }
}

spec fn Card.is_win(
  self,
  win: Run,
  run: Run,
  rival: Run,
  decider: Match,
  pool: Pool,
  stakes: Stakes,
) -> Bool {
  win.team == run.team
    and win.finish == decider.won(run.finish, rival.finish)
    and win.score.value() == @score_against(run, rival, decider.round, pool, stakes)
}

spec fn Card.score_against(
  self,
  run: Run,
  rival: Run,
  round: Round,
  pool: Pool,
  stakes: Stakes,
) -> Int {
  run.score.value() + rival.score.value() + @gain(round, run.team, rival.team, pool, stakes)
}

spec fn Card.is_best_win(
  self,
  win: Run,
  run: Run,
  rivals: [Run],
  decider: Match,
  pool: Pool,
  stakes: Stakes,
) -> Bool {
  (any rival in rivals { @is_win(win, run, rival, decider, pool, stakes) })
    and every rival in rivals {
      @score_against(run, rival, decider.round, pool, stakes) <= win.score.value()
    }
}

proof fn wins_are_reached(
  card: Card,
  wins: [Run],
  runs: [Run],
  rivals: [Run],
  decider: Match,
  half: Bracket,
  other: Bracket,
  pool: Pool,
  stakes: Stakes,
) {
  require (half == decider.upper and other == decider.lower)
    or (half == decider.lower and other == decider.upper)
  require every run in runs { card.can_reach(run, half, pool, stakes) }
  require every rival in rivals { card.can_reach(rival, other, pool, stakes) }
  require wins.size == runs.size
  require every at, run in runs {
    card.is_best_win(wins[at], run, rivals, decider, pool, stakes)
  }

  claim every at, win in wins {
    if decider.winner is none or decider.winner == win.team {
      card.can_reach(win, :winner_of(decider), pool, stakes)
    }
  } by {
    run = runs[at]
    if rivals.first_where(rival => card.is_win(win, run, rival, decider, pool, stakes))
        is some(rival) {
      prove card.can_reach(run, half, pool, stakes) and card.can_reach(rival, other, pool, stakes)
      prove card.total(win.finish, pool, stakes) == win.score.value()
    }
  }
}
