// When two titles are the same, and when they could be confused.
import graph
import unicode

// Two titles are the same if they differ only in case, in the length of their spaces, or in how
// their letters are encoded, as with full-width letters or Hangul that's split into jamo.
pub fn exact_key(title: Str) -> Text {
  unicode.words(unicode.name_key(unicode.nfkc(title))).join(" ")
}

// Each kind is paired up by itself, so that the < in "(I <3 You)" doesn't take the ).
pub type Bracket = plain | angle | other

// What one character of a title is. `letter` includes digits, and `filler` is spacing or
// punctuation.
pub type Sign = letter(Char) | opens(Bracket) | closes(Bracket) | filler

fn sign(character: Char) -> Sign {
  match character {
    '(' | '[' => :opens(:plain)
    ')' | ']' => :closes(:plain)
    '<' | '«' | '‹' | '≪' => :opens(:angle)
    '>' | '»' | '›' | '≫' => :closes(:angle)
    // Unicode calls these letters, but they're typed as an apostrophe and as a middle dot (ㆍ).
    '\u{2bc}' | '\u{119e}' => :filler
    else => match unicode.category(character) {
      :open_punctuation => :opens(:other)
      :close_punctuation => :closes(:other)
      else => if is_visible_letter(character) { :letter(character) } else { :filler }
    }
  }
}

// The Hangul filler is a letter that's typed as a blank.
fn is_visible_letter(character: Char) -> Bool {
  (unicode.is_letter(character) or unicode.is_digit(character))
    and not unicode.is_default_ignorable(character)
}

// Hangul is spelled in jamo, because a space decides whether loose ones, as in ㅋㅠ, are joined.
pub fn spelling(title: Str) -> List<Sign> {
  var signs = List<Sign>()
  for character in exact_key(title).chars {
    if unicode.script(character) == :hangul {
      for jamo in unicode.nfd("{character}").chars { signs.push(sign(jamo)) }
    } else {
      signs.push(sign(character))
    }
  }

  signs
}

// If a part in brackets begins at `start`, returns the position after it. One that's never closed
// runs to the end.
fn part_end(title: [Sign], start: Size) -> Size? {
  :opens(kind) = try title.get(start) else return none
  var depth = 1
  for at in start + 1..title.size {
    if title[at] == :opens(kind) { depth += 1 }
    if title[at] == :closes(kind) { depth -= 1 }
    if depth == 0 { return at + 1 }
  }

  title.size
}

// Where a reader can get to from `at` without reading a letter.
fn skips(title: [Sign], at: Size) -> List<Size> {
  var positions = List<Size>()
  if at < title.size and title[at] is not :letter(_) { positions.push(at + 1) }
  if part_end(title, at) is some(end) { positions.push(end) }
  positions
}

// How far two titles have been read, side by side.
data Place { in_a: Size, in_b: Size }

fn next_places(a: [Sign], b: [Sign], place: Place) -> List<Place> {
  Place { in_a, in_b } = place
  var places = List<Place>()
  for next in skips(a, in_a) { places.push(Place { in_a: next, in_b }) }
  for next in skips(b, in_b) { places.push(Place { in_a, in_b: next }) }
  if in_a < a.size and in_b < b.size and a[in_a] is :letter(_) and a[in_a] == b[in_b] {
    places.push(Place { in_a: in_a + 1, in_b: in_b + 1 })
  }

  places
}

// Whether they differ only in spacing, punctuation or parts in brackets. Each part may be read or
// left out, so "I Want You (Back)" is like both "I Want You Back" and "I Want You". No one key for
// each title could say that. Searching the places takes the same time however many ways there are
// to reach them.
pub fn are_alike(a: [Sign], b: [Sign]) -> Bool {
  reached = graph.reachable([Place { in_a: 0, in_b: 0 }], place => next_places(a, b, place))
  reached.has(Place { in_a: a.size, in_b: b.size })
}
