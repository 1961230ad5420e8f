// Where each entrant stands in the pool.
import ./advice { expectation_of }
import ./card { Card }
import ./fraction { Fraction }
import ./pool { Pool }
import ./stakes { Stakes }

// `entrant` is a place in the pool's entries.
pub data Line { entrant: Size, points: Fraction, expected: Fraction, most: Fraction }

// Returns a line for each entrant, with the leader first.
pub fn lines(pool: Pool) -> List<Line> {
  stakes = Stakes(pool)
  cards = pool.entries.map(entry => Card(entry.picks))
  var found = List.filled_by(cards.size, entrant => Line {
    entrant,
    points: Fraction {
      top: cards[entrant].points(pool.bracket, pool, stakes),
      bottom: stakes.parts,
    },
    expected: expectation_of(pool.entries[entrant].picks, stakes),
    most: Fraction { top: cards[entrant].most(pool, stakes), bottom: stakes.parts },
  })

  found.sort_with(is_ahead)
  found
}

// All lines have the same bottoms, which can be too long to multiply out for each comparison.
fn is_ahead(one: Line, other: Line) -> Bool {
  order = one.points.top.compare(other.points.top)
  order > 0 or (order == 0 and one.expected.top.compare(other.expected.top) > 0)
}
