// Reads the [rounds] section: how long each round's series are, and what a right pick earns.
import ./fraction { Fraction }
import ./sections { Mistake, Row }
import ./series { WinsNeeded }
import ./teams { Teams }
import ./words { after_keyword, is_keyword, single_spaced }

// A mistyped length would otherwise look like a hang.
const max_games = 99

pub data Rules {
  name: Text,
  wins_needed: WinsNeeded = 1,
  points: Fraction? = none,          // Only the picks need these.
  upset: Fraction = Fraction(0),     // the bonus for any upset
  per_seed: Fraction = Fraction(0),  // a further bonus, for each place between the two seeds
}

// In a cell, a setting is its keyword, a space and a value.
table Setting | keyword: Str {
  best_of     | "best of"
  points      | "points"
  upset       | "upset"
  per_seed    | "per seed"
}

// With no rows, every match is a single game.
pub fn read(rows: [Row], teams: Teams) -> List<Rules> {
  claim if succeeds {
    every rules in result { 2 * rules.wins_needed - 1 <= max_games }
  }

  count = teams.round_count()
  if rows.is_empty() {
    return List.filled_by(count, round => Rules { name: usual_name(round, count) })
  }

  if rows.size != count {
    fail Mistake {
      message: "the bracket has {count.with_noun("round", "rounds")}, but [rounds] has {rows.size}",
    }
  }

  listed = rows.map(row => read_round(row, teams))
  check_order(rows)
  listed
}

// No other name is checked, since names can't always show the order.
const ordered_names: List<Text> = ["Quarterfinal", "Semifinal", "Final"]

fn check_order(rows: [Row]) {
  var latest = 0
  for row in rows {
    stage = ordered_names.find_where(name => is_keyword(row.cells[0], name)) else continue
    if stage < latest {
      order = "{ordered_names[stage]} comes before {ordered_names[latest]}"
      fail row.mistake("{order}, so list [rounds] from the first round to the last")
    }

    latest = stage
  }
}

fn usual_name(round: Int, count: Int) -> Text {
  match count - round {
    1 => "Final"
    2 => "Semifinal"
    3 => "Quarterfinal"
    else => "Round {round + 1}"
  }
}

// The order of these steps decides which of a line's mistakes is reported.
fn read_round(row: Row, teams: Teams) -> Rules {
  claim if succeeds { 2 * result.wins_needed - 1 <= max_games }

  check_name(row)
  (rules, given) = read_settings(row)
  check_for_missing_comma(row, given)
  check_seeds(row, rules, teams)
  rules
}

// A line with no name would otherwise silently lose its first setting.
fn check_name(row: Row) {
  name = row.cells[0]
  usage = "a round's line starts with its name, as in: Final, best of 3, points 4"
  if name.is_empty() { fail row.mistake(usage) }
  if setting_of(name) is some((setting, _)) {
    fail row.mistake("{usage} (a round's name can't start with \"{setting.keyword}\")")
  }

  row.check_printable_name("a round's")
}

// Returns the round's rules, and the settings that the cells after its name give.
fn read_settings(row: Row) -> (Rules, List<Setting>) {
  var rules = Rules { name: row.cells[0] }, given = List<Setting>()
  for cell in row.cells[1..] {
    if cell.is_empty() { continue }
    (setting, value) = setting_of(cell)
      else fail row.mistake("expected best of N, points N, upset N or per seed N, not \"{cell}\"")
    if given.has(setting) { fail row.mistake("\"{setting.keyword}\" is given twice") }

    given.push(setting)
    match setting {
      :best_of => rules.wins_needed = wins_needed(row, value)
      :points => rules.points = amount(row, value)
      :upset => rules.upset = amount(row, value)
      :per_seed => rules.per_seed = amount(row, value)
    }
  }

  (rules, given)
}

// A setting that has run into the name would silently be lost, unless a cell gives it too.
fn check_for_missing_comma(row: Row, given: [Setting]) {
  for setting in Setting.all {
    if setting.is_in(row.cells[0]) and not given.has(setting) {
      fail row.mistake(
        "\"{setting.keyword}\" is part of this round's name, so give it its own cell, after a comma"
      )
    }
  }
}

fn check_seeds(row: Row, rules: Rules, teams: Teams) {
  has_bonus = not rules.upset.top.is_zero() or not rules.per_seed.top.is_zero()
  if has_bonus and teams.listings.first_where(listing => listing.seed is none) is some(unseeded) {
    fail row.mistake("an upset bonus needs every team's seed, and {unseeded.name} has none")
  }
}

// The setting that a cell starts with, and its value.
fn setting_of(cell: Str) -> (Setting, Text)? {
  for setting in Setting.all {
    if after_keyword(cell, setting.keyword) is some(value) { return (setting, value) }
  }

  none
}

// The name has this setting's keyword, a space or a dash, and a number, as in "Final (best-of-5)".
fn Setting.is_in(self, name: Str) -> Bool {
  plain = single_spaced(name).lower_ascii().replace("-", " ")
  plain.split_text("{@keyword} ").list()[1..].any(rest => {
    rest.trim().trim_prefix(".").get(0) is some(first) and first.is_digit()
  })
}

fn wins_needed(row: Row, best_of: Str) -> WinsNeeded {
  too_long = row.mistake("a series is the best of at most {max_games} games")
  not_odd = row.mistake("a series is the best of an odd number of games, not \"{best_of}\"")
  games = best_of.parse_int() catch reason {
    fail if reason == :too_large and not best_of.starts_with("-") { too_long } else { not_odd }
  }

  if games > max_games { fail too_long }
  if games < 1 or games % 2 == 0 { fail not_odd }
  games / 2 + 1
}

fn amount(row: Row, text: Str) -> Fraction {
  fraction.parse(text) else fail row.mistake("expected a number such as 2 or 0.5, not \"{text}\"")
}
