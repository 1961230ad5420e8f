// Works out the rows that `odds` prints.
import ./bracket { Team, has_lost }
import ./chances { advances, gets_to }
import ./forecast { Forecast }
import ./fraction { Fraction }
import ./odds { weight_of }
import ./pool { Pool }

// A team's chance of reaching each round after the first, and then of the title.
pub data TeamOdds { team: Team, rounds: List<Fraction>, title: Fraction }

spec fn TeamOdds.is_right(self, pool: Pool) -> Bool {
  opaque

  @title.is_exactly(advances(pool.bracket, pool.estimates, @team))
    and @rounds.size == pool.rounds.size - 1
    and every at, chance in @rounds {
      chance.is_exactly(gets_to(pool.bracket, pool.estimates, at + 1, @team))
    }
}

fn is_ahead(one: TeamOdds, other: TeamOdds) -> Bool {
  var order = one.title.compare(other.title)
  for at in reverse 0..one.rounds.size {
    if order == 0 { order = one.rounds[at].compare(other.rounds[at]) }
  }

  order > 0
}

// Returns a row for each team, with the likeliest champion first.
pub fn of(pool: Pool) -> List<TeamOdds> {
  // Each team in the file has one row.
  claim result.size == pool.teams.count()
  claim every team in 0..pool.teams.count() { result.count(row => row.team == team) == 1 }

  // Each chance in a row is its team's.
  claim every row in result { row.is_right(pool) }

  // The rows' title chances add up to one, and a team that has lost has none.
  claim every row in result {
    result.sum(other => other.title.top.value()) == row.title.bottom.value()
  }

  claim every row in result {
    if has_lost(pool.bracket, row.team) { row.title.top.value() == 0 }
  }

  outlook = Forecast(pool.bracket, pool.estimates)
  var rows = List.filled_by(pool.teams.count(), team => TeamOdds {
    team,
    rounds: List.filled_by(pool.rounds.size - 1, at => outlook.reaches(team, at + 1)),
    title: outlook.wins_title(team),
  })

  prove rows.sum(row => row.title.top.value())
    == range_list(0, pool.teams.count()).sum(team => weight_of(outlook.title.shares, team))
  rows.sort_with(is_ahead)
  rows
}
