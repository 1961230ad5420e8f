// Why the sheet that's best for a pool's stakes has that pool's highest expected score.
part of advice

proof fn stakes_follow_results(pool: Pool, stakes: Stakes) {
  require stakes.are_for(pool)
  claim follow_results(pool.bracket, stakes)
}

proof fn higher_score_is_better(pool: Pool, stakes: Stakes, rival: Sheet, best: Sheet) {
  require stakes.are_for(pool), fills(pool.bracket, best.picks, best.champion)
  claim if fills(pool.bracket, rival.picks, rival.champion)
      and score_of(rival.picks, stakes) <= score_of(best.picks, stakes) {
    expected_score(pool, rival.picks).is_at_most(expected_score(pool, best.picks))
  } by {
    // Both scores are out of the same whole, so it's enough to compare their tops.
    score_is_expected(pool, stakes, best)
    score_is_expected(pool, stakes, rival)
    ratio.compare(
      expected_score(pool, rival.picks),
      expected_score(pool, best.picks),
      score_of(rival.picks, stakes),
      score_of(best.picks, stakes),
      stakes.whole.value(),
    )
  }
}
