// A slow and obvious model of a pool with eight slots, which shares no code with the program. It
// lists every way that the tournament can go. Its nodes are numbered as in a heap: 1 is the final,
// 2n and 2n + 1 lead to n, and 8 to 15 are the slots. A team is known by its slot, from 0 to 7.

type UpToFour = Int where 0 <= it <= 4
data Slot { is_bye_if_four: UpToFour, seed: UpToFour, quarters: [UpToFour; 8] }
data Stage { is_best_of_three: Bool, half_points: UpToFour, upset: UpToFour, per_seed: UpToFour }
data Play { which: u8, upper_wins: Bool, is_whole_series: Bool }

pub data Sample { slots: [Slot; 8], stages: [Stage; 3], plays: List<Play> }
  where slots.count(slot => slot.is_bye_if_four != 4) >= 2

// Each of the seven matches has chances in 64ths.
pub const certain = 1 << 42

pub const nobody = -1

// The team that comes out of each node, and the chance of all that, out of `certain`.
pub data Outcome { winners: [Int; 16], weight: Int }

// The winner of each match, round by round, as on an entrant's sheet.
pub fn Outcome.picks(self) -> List<Int> {
  [4, 5, 6, 7, 2, 3, 1]
    .filter(node => @winners[2 * node] != nobody and @winners[2 * node + 1] != nobody)
    .map(node => @winners[node])
}

pub type Model {
  sample: Sample,
  games_won: [Int; 16] = [0; 16],  // by the team that came out of each node, in its next match
  results: Text = "",
}

pub fn Model.new(sample: Sample) -> Model {
  var model = Model { sample }
  for play in sample.plays { model.play(play) }
  model
}

pub fn round_of(node: Int) -> Int {
  if node == 1 { 2 } else if node < 4 { 1 } else { 0 }
}

pub fn Model.teams(self) -> List<Int> {
  [0, 1, 2, 3, 4, 5, 6, 7].filter(slot => @sample.slots[slot].is_bye_if_four != 4)
}

fn Model.needs(self, node: Int) -> Int {
  wins = if @sample.stages[round_of(node / 2)].is_best_of_three { 2 } else { 1 }
  wins - @games_won[node]
}

// Who has really come out of a node, if that's known.
pub fn Model.known(self, node: Int) -> Int? {
  if node >= 8 {
    return if @teams().has(node - 8) { node - 8 } else { nobody }
  }

  upper = try @known(2 * node)
  lower = try @known(2 * node + 1)
  if lower == nobody or @needs(2 * node) == 0 { return upper }
  if upper == nobody or @needs(2 * node + 1) == 0 { return lower }
  none
}

fn Model.play(edit self, play: Play) {
  open = [1, 2, 3, 4, 5, 6, 7].filter(node => {
    @known(node) is none and @known(2 * node) is not none and @known(2 * node + 1) is not none
  })

  if open.is_empty() { return }

  from = 2 * open[Int(play.which) % open.size] + if play.upper_wins { 0 } else { 1 }
  verb = if play.is_whole_series { "knocked out" } else { "beat" }
  @results += "T{@known(from) else nobody}, {verb}, T{@known(from ^ 1) else nobody}\n"
  @games_won[from] += if play.is_whole_series { @needs(from) } else { 1 }
}

fn Model.quarters(self, team: Int, rival: Int) -> Int {
  if team < rival {
    @sample.slots[team].quarters[rival]
  } else {
    4 - @sample.slots[rival].quarters[team]
  }
}

fn sixty_fourths(quarters: Int, needs: Int, rival_needs: Int) -> Int {
  if needs == 0 { return 64 }
  if rival_needs == 0 { return 0 }
  after_win = sixty_fourths(quarters, needs - 1, rival_needs)
  after_loss = sixty_fourths(quarters, needs, rival_needs - 1)
  (quarters * after_win + (4 - quarters) * after_loss) / 4
}

// Every way to fill in the bracket, even those that have no chance.
pub fn Model.outcomes(self) -> List<Outcome> {
  var start = Outcome { winners: [nobody; 16], weight: 1 }
  for team in @teams() { start.winners[8 + team] = team }

  var outcomes: List<Outcome> = [start]
  for node in reverse 1..8 {
    outcomes = outcomes.flat_map(outcome => @decide(outcome, node))
  }

  outcomes
}

fn Model.decide(self, before: Outcome, node: Int) -> List<Outcome> {
  [2 * node, 2 * node + 1].filter_map(from => {
    team = before.winners[from]
    rival = before.winners[from ^ 1]
    if team == nobody and (rival != nobody or from % 2 == 1) { return none }

    var after = before
    after.winners[node] = team
    after.weight *= if rival == nobody {
      64
    } else {
      sixty_fourths(@quarters(team, rival), @needs(from), @needs(from ^ 1))
    }

    some(after)
  })
}

// The pool's file.
pub fn Model.text(self) -> Text {
  var text = "[bracket]\n"
  for at, slot in @sample.slots {
    text += if @teams().has(at) { "T{at}, {slot.seed + 1}\n" } else { "bye\n" }
  }

  text += "[rounds]\n"
  for round, stage in @sample.stages {
    text += "R{round}, best of {if stage.is_best_of_three { 3 } else { 1 }}, "
    text += "points {stage.half_points}/2, upset {stage.upset}, per seed {stage.per_seed}/3\n"
  }

  text += "[chances]\n,{@teams().map(team => "T{team}").join(",")}\n"
  for team in @teams() {
    cells =
      @teams().map(rival => if rival == team { "-" } else { "{25 * @quarters(team, rival)}%" })
    text += "T{team},{cells.join(",")}\n"
  }

  "{text}[results]\n{@results}"
}

// What a sheet earns, in sixths of a point, for naming the winner of a node in this outcome.
pub fn Model.award(self, outcome: Outcome, node: Int) -> Int {
  (upper, lower) = (outcome.winners[2 * node], outcome.winners[2 * node + 1])
  if upper == nobody or lower == nobody { return 0 }

  winner = outcome.winners[node]
  loser = if winner == upper { lower } else { upper }
  gap = @sample.slots[winner].seed - @sample.slots[loser].seed
  stage = @sample.stages[round_of(node)]
  3 * stage.half_points + if gap > 0 { 6 * stage.upset + 2 * stage.per_seed * gap } else { 0 }
}

// The outcomes that agree with the results, even those that have no chance.
pub fn Model.finishes(self) -> List<Outcome> {
  @outcomes().filter(way => [1, 2, 3, 4, 5, 6, 7].all(node => {
    @known(node) is none or @known(node) == way.winners[node]
  }))
}

// A sheet's final score in this outcome, in sixths of a point.
pub fn Model.score(self, sheet: Outcome, way: Outcome) -> Int {
  [1, 2, 3, 4, 5, 6, 7]
    .filter(node => sheet.winners[node] == way.winners[node])
    .sum(node => @award(way, node))
}

// The same, for just the matches that are over.
pub fn Model.points(self, sheet: Outcome) -> Int {
  way = @finishes()[0]
  [1, 2, 3, 4, 5, 6, 7]
    .filter(node => @known(node) == sheet.winners[node])
    .sum(node => @award(way, node))
}
