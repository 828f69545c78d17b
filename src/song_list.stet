// Reads the planned song list, which staff keep in a spreadsheet.
import csv
import unicode
import ./licenses { WorkId }
import ./likeness

// `work_id` is there once a person has chosen among works with the same title.
pub data Song { title: Text, work_id: WorkId? }

pub type Mistake = not_utf8 | no_title_column | no_title(line: Int) | no_songs

pub Mistake is Shown {
  fn text(self) -> LogLine {
    match self {
      :not_utf8 => "it isn't UTF-8, so save it again as CSV UTF-8"
      :no_title_column => "the first line has to name the columns, and one has to be title"
      :no_title(line) => "line {line} has no title"
      :no_songs => "it has no songs"
    }
  }
}

// Only a heading's letters and digits count. A work_id column that went unnoticed would lose a
// person's choices.
fn column_name(heading: Str) -> Text {
  var name = ""
  for sign in likeness.spelling(heading) {
    if sign is :letter(character) { name.push_char(character) }
  }

  name
}

// Columns other than title and work_id are the staff's own, and are ignored.
pub fn parse(bytes: [u8]) -> List<Song> {
  claim if succeeds { result.size > 0 }

  var rows = csv.named_reader(bytes.utf8() else fail Mistake.not_utf8, ',')
  rows.rename_columns(column_name)
  if not rows.names.has("title") { fail Mistake.no_title_column }

  var songs = List<Song>()
  while rows.next() {
    if rows.row.all(cell => unicode.trim(cell).is_empty()) { continue }
    title = unicode.trim(rows.get("title") else panic("every row has the header's columns"))
    if title.is_empty() { fail Mistake.no_title(rows.line) }
    id = unicode.trim(rows.get("workid") else "")
    songs.push(Song { title, work_id: if id.is_empty() { none } else { WorkId(id) } })
  }

  if songs.is_empty() { fail Mistake.no_songs }
  songs
}
