// Reads the planned song list, which staff keep in a spreadsheet.
import csv
import unicode
import ./licenses { WorkId }
import ./likeness

// `work_id` is there once a person has chosen among works with the same title.
pub data Song { title: Text, work_id: WorkId? }

pub type Mistake = not_utf8 | no_title_column | no_title(line: Int) | no_songs

pub Mistake is Shown {
  fn text(self) -> LogLine {
    match self {
      :not_utf8 => "it isn't UTF-8, so save it again as CSV UTF-8"
      :no_title_column => "the first line has to name the columns, and one has to be title"
      :no_title(line) => "line {line} has no title"
      :no_songs => "it has no songs"
    }
  }
}

// Only a heading's letters and digits count. A work_id column that went unnoticed would lose a
// person's choices.
fn column_name(heading: Str) -> Text {
  var name = ""
  for sign in likeness.spelling(heading) {
    if sign is :letter(character) { name.push_char(character) }
  }

  name
}

// Returns where the column is in the header, which is the current row.
fn find_column(rows: csv.Reader, name: Str) -> Size? {
  names = rows.row.map(column_name)
  if names.count(each => each == name) > 1 {
    fail csv.ParseError { line: rows.line, kind: :duplicate_column }
  }

  names.find(name)
}

// Moves to the next row that isn't blank, and returns whether there is one.
fn next_row(edit rows: csv.Reader) -> Bool {
  while rows.next() {
    if rows.row.any(cell => not unicode.trim(cell).is_empty()) { return true }
  }

  false
}

// Columns other than title and work_id are the staff's own, and are ignored. They may share a
// heading, which csv.named_reader would refuse.
pub fn parse(bytes: [u8]) -> List<Song> {
  claim if succeeds { result.size > 0 }

  var rows = csv.reader(bytes.utf8() else fail Mistake.not_utf8, ',')
  if not next_row(edit rows) { fail Mistake.no_title_column }
  width = rows.row.size
  title_column = find_column(rows, "title") else fail Mistake.no_title_column
  id_column = find_column(rows, "workid")

  var songs = List<Song>()
  while next_row(edit rows) {
    if rows.row.size != width {
      fail csv.ParseError { line: rows.line, kind: :wrong_cell_count }
    }

    title = unicode.trim(rows.row[title_column])
    if title.is_empty() { fail Mistake.no_title(rows.line) }
    id = if id_column is some(column) { unicode.trim(rows.row[column]) } else { "" }
    songs.push(Song { title, work_id: if id.is_empty() { none } else { WorkId(id) } })
  }

  if songs.is_empty() { fail Mistake.no_songs }
  songs
}
