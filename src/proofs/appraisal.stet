// Why a sheet's points in the stakes add up to its expected score.
part of appraisal

pub proof fn score_is_expected(pool: Pool, stakes: Stakes, filled: Sheet) {
  require stakes.are_for(pool), fills(pool.bracket, filled.picks, filled.champion)
  claim expected_score(pool, filled.picks)
    .amounts_to(score_of(filled.picks, stakes), stakes.whole.value())

  sheet.losers_stay_out(pool.bracket, filled.picks, filled.champion)
  whole = stakes.whole.value()

  ratio.add_up(
    filled.picks.map(pick => worth(pool, pick.round, pick.winner)),
    filled.picks.map(pick => points_for(stakes, pick.round, pick.winner)),
    whole,
  )
}
