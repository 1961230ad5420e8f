// Where each entrant stands in the pool.
import ./advice { expectation_of }
import ./card { Card }
import ./fraction { Fraction }
import ./pool { Pool }
import ./race
import ./stakes { Stakes }

// With more matches left than this, there are too many ways of finishing to try them all.
pub const max_matches_left = 15

pub type Win = not_shown | out | chance(Fraction)

// `entrant` is a place in the pool's entries.
pub data Line { entrant: Size, points: Fraction, expected: Fraction, most: Fraction, win: Win }

// Returns a line for each entrant, with the leader first.
pub fn lines(pool: Pool) -> List<Line> {
  require pool.entries.size > 0

  stakes = Stakes(pool)
  cards = pool.entries.map(entry => Card(entry.picks))
  wins: List<Win> = if pool.bracket.matches_left() > max_matches_left {
    List.filled(cards.size, Win.not_shown)
  } else {
    race.chances(pool, stakes, cards)
      .map(won => if won is some(share) { Win.chance(share) } else { Win.out })
  }

  scored: ProofOnly<Pool> = proof_only(pool)
  var found = List.filled_by(cards.size, entrant => Line {
    entrant,
    points: Fraction {
      top: cards[entrant].points(pool.bracket, pool, stakes),
      bottom: stakes.parts,
    },
    expected: expectation_of(pool.entries[entrant], scored, stakes),
    most: Fraction { top: cards[entrant].most(pool, stakes), bottom: stakes.parts },
    win: wins[entrant],
  })

  found.sort_with(is_ahead)
  found
}

// All lines have the same bottoms, which can be too long to multiply out for each comparison.
fn is_ahead(one: Line, other: Line) -> Bool {
  order = one.points.top.compare(other.points.top)
  order > 0 or (order == 0 and one.expected.top.compare(other.expected.top) > 0)
}
