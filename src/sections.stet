// Splits a pool's file into sections, rows and cells.
import unicode
import ./words { is_keyword }

pub type Section = bracket | rounds | chances | results | sheets

// A row has at least one cell, and its last cell isn't blank.
pub data Row { section: Section, line: Size, cells: List<Text> } where cells.size > 0

// Something that's wrong with a pool's file.
pub data Mistake { line: Size? = none, message: Text }

pub fn Mistake.describe(self) -> Text {
  if @line is some(line) { "line {line}: {@message}" } else { @message }
}

pub fn Row.mistake(self, message: Str) -> Mistake { Mistake { line: @line, message } }

// The first cell is a name that will be printed. `whose` starts the message, as in "a team's".
pub fn Row.check_printable_name(self, whose: Str) {
  if @cells[0].chars.any(letter => letter.is_unsafe_to_print()) {
    fail @mistake("{whose} name can't hold a control character")
  }
}

// A section may appear more than once, and then its rows carry on.
pub data Sections { rows: List<Row>, last: Section? }

pub fn Sections.rows_of(self, section: Section) -> List<Row> {
  @rows.filter(row => row.section == section)
}

pub fn split(text: Str) -> Sections {
  var found = Sections { rows: [], last: none }
  for index, content in lines_of(text.trim_prefix("\u{feff}")) {
    line = index + 1
    cells = cells_of(content)
    if cells.is_empty() { continue }

    if cells[0].strip_prefix("#") is some(comment) {
      // Otherwise a team or an entrant that's written as "#1 Duke" would silently be left out.
      if found.last is :bracket | :sheets and comment.get(0) is some(first) and first.is_digit() {
        whose = if found.last == :bracket { "a team's" } else { "an entrant's" }
        fail Mistake {
          line,
          message: whose
            + ` name can't start with "#", and a space after the "#" makes it a comment`,
        }
      }

      continue
    }

    if cells.size == 1 and cells[0].starts_with("[") {
      found.last = heading(cells[0])
        else fail Mistake { line, message: unknown_heading(found.last) }
      continue
    }

    section = found.last
      else fail Mistake { line, message: "expected a heading, such as [bracket]" }
    found.rows.push(Row { section, line, cells })
  }

  found
}

// A line ends at a line feed, a carriage return, or the two together.
fn lines_of(text: Str) -> List<Str> { text.lines().flat_map(line => line.split('\r').list()) }

// Blank cells at the end are dropped, since a spreadsheet pads every row with them.
fn cells_of(line: Str) -> List<Text> {
  var cells = List<Text>()
  for cell in line.split(',') { cells.push(unicode.trim(cell)) }
  while cells.last() is some(last) and last.is_empty() { _ = cells.pop() }
  cells
}

fn heading(cell: Str) -> Section? {
  Section.all.first_where(section => is_keyword(cell, "[{section.name}]"))
}

fn unknown_heading(section: Section?) -> Text {
  listed = "the sections are [bracket], [rounds], [chances], [results] and [sheets]"
  if section != :bracket { return listed }
  "{listed}, and a team whose name starts with \"[\" needs a seed"
}
