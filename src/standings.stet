// Where each entrant stands in the pool.
part proofs/standings

import ./appraisal { expectation_of, expected_score }
import ./bracket { Bracket, is_finish_of }
import ./card { Card, points_are_kept, total_is_earned }
import ./fraction { Fraction }
import ./pool { Pool, Refused }
import ./race
import ./ratio
import ./scoring { can_be_first, earned, is_first }
import ./sheet { Pick }
import ./stakes { Stakes }

// With more matches left than this, there are too many ways of finishing to try them all. The
// claims below say 15, as README.md does, so that they fail if this is changed.
pub const max_matches_left = 15

pub type Win = not_shown | out | chance(Fraction)

// `entrant` is a place in the pool's entrants.
pub data Standing { entrant: Size, points: Fraction, expected: Fraction, most: Fraction, win: Win }

// No way of finishing leaves the entrant below Points or above Most, and some way reaches Most.
spec fn Standing.has_right_scores(self, pool: Pool) -> Bool {
  opaque

  own = pool.entrants.get(@entrant)?.sheet else return false
  @points.is_exactly(earned(pool, pool.bracket, own.picks))
    and @expected.is_exactly(expected_score(pool, own.picks))
    and (every finish: Bracket {
      if is_finish_of(finish, pool.bracket) {
        final = earned(pool, finish, own.picks)
        @points.value().is_at_most(final) and final.is_at_most(@most.value())
      }
    })
    and any finish: Bracket {
      is_finish_of(finish, pool.bracket) and @most.is_exactly(earned(pool, finish, own.picks))
    }
}

// An entrant is out just when no way of finishing leaves them first.
spec fn Win.is_for(self, pool: Pool, entrant: Int) -> Bool {
  if pool.bracket.matches_left() > 15 { return self is :not_shown }
  if can_be_first(pool, entrant) { self is :chance(_) } else { self is :out }
}

// Returns a standing for each entrant, with the leader first.
pub fn of(pool: Pool) -> List<Standing> {
  claim succeeds == (pool.entrants.size > 0 and pool.rounds.all(rules => rules.points is not none))

  // Each entrant has one standing, with their own scores.
  claim if succeeds {
    result.size == pool.entrants.size and every entrant in 0..result.size {
      result.count(standing => standing.entrant == entrant) == 1
    }
  }

  claim if succeeds {
    every standing in result {
      standing.has_right_scores(pool) and standing.win.is_for(pool, standing.entrant)
    }
  }

  // The chances of winning have one bottom, and their tops add up to it.
  claim if succeeds and pool.bracket.matches_left() <= 15 {
    total = result.sum(standing => standing.win.top())
    total > 0 and every standing in result { standing.win.is_out_of(total) }
  }

  if pool.entrants.is_empty() {
    fail Refused { why: "the file has no sheets, so add them under [sheets]" }
  }

  stakes = Stakes(pool)
  cards = pool.entrants.map(entrant => Card(entrant.sheet.picks))
  wins = wins_for(pool, stakes, cards)
  var found = List.filled_by(cards.size, entrant => {
    standing_of(pool, stakes, entrant, cards[entrant], wins[entrant])
  })

  prove found.sum(standing => standing.win.top()) == wins.sum(win => win.top())
  found.sort_with(is_ahead)
  found
}

// Returns the rank of each of these standings, which have the leader first. Equal points share one.
pub fn ranks(in_order: [Standing]) -> List<Int> {
  var found = List<Int>()
  for at, standing in in_order {
    is_tied = at > 0 and standing.points.compare(in_order[at - 1].points) == 0
    found.push(if is_tied { found[at - 1] } else { at + 1 })
  }

  found
}

fn wins_for(pool: Pool, stakes: Stakes, cards: [Card]) -> List<Win> {
  proved require stakes.are_for(pool) and stakes.have_prizes_of(pool)
  proved require cards.size > 0 and are_cards_of(cards, pool)
  claim result.size == cards.size and every entrant, win in result { win.is_for(pool, entrant) }
  claim if pool.bracket.matches_left() <= 15 {
    total = result.sum(win => win.top())
    total > 0 and every win in result { win.is_out_of(total) }
  }

  if pool.bracket.matches_left() > max_matches_left {
    return List.filled(cards.size, Win.not_shown)
  }

  chances = race.chances(pool, stakes, cards)
  prove every entrant, won in chances { (won is not none) == can_be_first(pool, entrant) } by {
    leaders_can_be_first(entrant, cards, pool, stakes)
  }

  chances.map(won => if won is some(share) { Win.chance(share) } else { Win.out })
}

fn standing_of(pool: Pool, stakes: Stakes, entrant: Size, card: Card, win: Win) -> Standing {
  proved require stakes.are_for(pool) and stakes.have_prizes_of(pool)
  proved require entrant < pool.entrants.size and card.is_for(pool.entrants[entrant].sheet.picks)
  claim result.entrant == entrant and result.win == win and result.has_right_scores(pool)

  own = pool.entrants[entrant].sheet
  standing = Standing {
    entrant,
    points: Fraction { top: card.points(pool.bracket, pool, stakes), bottom: stakes.parts },
    expected: expectation_of(own, proof_only(pool), stakes),
    most: Fraction { top: card.most(pool, stakes), bottom: stakes.parts },
    win,
  }

  proof finishes_are_between(standing, card, own.picks, pool, stakes)
  standing
}

// All standings have the same bottoms, which can be too long to multiply out for each comparison.
fn is_ahead(one: Standing, other: Standing) -> Bool {
  order = one.points.top.compare(other.points.top)
  order > 0 or (order == 0 and one.expected.top.compare(other.expected.top) > 0)
}
