test "a list saved by a spreadsheet is read in order" {
  saved =
    "\u{feff}Singer,Title,Work ID,,\r\nMina, 봄날 ,,,\r\n,,,,\r\nYuri,\"Rain, Again\", W7 ,,\r\n"
  expect parse(saved)
    == [Song { title: "봄날", work_id: none }, Song { title: "Rain, Again", work_id: WorkId("W7") }]
}

test "a person's choice isn't lost for a space after the work_id heading" {
  expect parse("title,work_id{each("\u{a0}", "\u{3000}")}\nRain,W2\n")
    == [Song { title: "Rain", work_id: WorkId("W2") }]
}

test "a heading is known by its letters, however it's spaced or typed" {
  gap = each("", " ", "  ", "_", "-", "\n", "\u{a0}", "\u{3000}", "\u{3164}", "\u{200b}")
  (title, work, id) =
    each(("title", "work", "id"), ("Title", "Work", "ID"), ("ＴＩＴＬＥ", "ｗｏｒｋ", "ＩＤ"))
  expect parse("\"{gap}{work}{gap}{id}{gap}\",\"{gap}{title}{gap}\",title 2,work\nW2,Rain,a,b\n")
    == [Song { title: "Rain", work_id: WorkId("W2") }]
}

test "the staff's own columns and blank rows don't get a list refused" {
  saved = each("title,비고,비고\nRain,a,b\n", ",\ntitle,note\nRain,\n", "title,note\nRain,\n \n")
  expect parse(saved) == [Song { title: "Rain", work_id: none }]
}

// Each of `columns` and `blanks` says where to add one, and what's in it.
test "other columns and blank rows change nothing" (
  columns: List<(u8, u8)>,
  blanks: List<(u8, u8)>,
) {
  var rows: List<List<Text>> = [["title", "work_id"], ["Rain", "W2"], ["봄날", ""]]
  cells: [Text] = ["", " ", "note", "Note", "비고", "#"]
  for (place, kind) in columns {
    for edit row in rows {
      row.insert(Int(place) % (row.size + 1), cells[Int(kind) % cells.size])
    }
  }

  var lines = rows.map(row => row.join(","))
  empties: [Text] = ["", " ", "\u{3000}", ",", ", ,,"]
  for (place, kind) in blanks {
    lines.insert(Int(place) % (lines.size + 1), empties[Int(kind) % empties.size])
  }

  expect parse(lines.join("\n"))
    == [Song { title: "Rain", work_id: WorkId("W2") }, Song { title: "봄날", work_id: none }]
}

test "a list can have only titles, and a song can be sung twice" {
  expect parse("title\nRain\n\nRain").map(song => song.title) == ["Rain", "Rain"]
}

test "no song is left out of a long list" {
  expect parse("title\n" + "Rain\n".repeat(10_000)).size == 10_000
}

test "a list with a mistake is refused, so that no song is left out unnoticed" {
  expect parse("Rain\nSnow\n") fails Mistake.no_title_column
  expect parse("") fails Mistake.no_title_column
  expect parse("title\n") fails Mistake.no_songs
  expect parse("title,work_id\nRain,\n,W7\n") fails Mistake.no_title(3)
  expect parse("title\nRain, Again\n") fails csv.ParseError { line: 2, .. }
  expect parse("title,Title\nRain,Snow\n") fails csv.ParseError { line: 1, .. }
  expect parse("title,work_id,Work ID\nRain,W1,W2\n") fails csv.ParseError { line: 1, .. }
  expect parse("title,work_id\nRain\n") fails csv.ParseError { line: 2, .. }
  expect parse([0xba, 0xbd, 0xb3, 0xaf]) fails Mistake.not_utf8  // 봄날 in EUC-KR
}

test "a damaged list is read or refused, with no panic" (position: u8, new_byte: u8?) {
  var saved = copy "title,work_id\n\"봄, 날\",W1\nRain,\n".bytes
  at = Int(position) % saved.size
  if new_byte is some(byte) { saved[at] = byte } else { saved.truncate(at) }
  songs = parse(saved) catch _ { return }
  expect songs.all(song => not song.title.is_empty())
}
