// When two titles are the same, and when they could be confused.
import graph
import unicode

part proofs/likeness

// Two titles are the same if they differ only in case, in the length of their spaces, or in how
// their letters are encoded, as with full-width letters or Hangul that's split into jamo.
pub fn exact_key(title: Str) -> Text {
  unicode.words(unicode.name_key(unicode.nfkc(title))).join(" ")
}

// Each kind is paired up by itself, so that the < in "(I <3 You)" doesn't take the ).
pub type Bracket = plain | angle | other

// What one character of a title is. `letter` includes digits, and `filler` is spacing or
// punctuation.
pub type Sign = letter(Char) | opens(Bracket) | closes(Bracket) | filler

fn sign(character: Char) -> Sign {
  match character {
    '(' | '[' => :opens(:plain)
    ')' | ']' => :closes(:plain)
    '<' | '«' | '‹' | '≪' => :opens(:angle)
    '>' | '»' | '›' | '≫' => :closes(:angle)
    '\u{119e}' => :filler  // Unicode calls ㆍ a letter, but it's typed as a middle dot.
    'ı' => :letter('i')    // Turkish's ı has the capital I, which case folding pairs with i.
    else => match unicode.category(character) {
      :open_punctuation => :opens(:other)
      :close_punctuation => :closes(:other)
      // These belong to no alphabet, and are typed as apostrophes and dashes, as ʻ and ー are.
      :modifier_letter if unicode.script(character) == :common => :filler
      else => if is_visible_letter(character) { :letter(character) } else { :filler }
    }
  }
}

// The Hangul filler is a letter that's typed as a blank.
fn is_visible_letter(character: Char) -> Bool {
  (unicode.is_letter(character) or unicode.is_digit(character))
    and not unicode.is_default_ignorable(character)
}

// Hangul is spelled in jamo, because a space decides whether loose ones, as in ㅋㅠ, are joined.
pub fn spelling(title: Str) -> List<Sign> {
  var signs = List<Sign>()
  for character in exact_key(title).chars {
    if character is '\u{1173}' | '\u{1175}' {
      // A loose ㅡ or ㅣ is either a vowel, or a dash or a bar. So it may be read or left out.
      signs.extend([:opens(:other), :letter(character), :closes(:other)])
    } else if unicode.script(character) == :hangul {
      for jamo in unicode.nfd("{character}").chars { signs.push(sign(jamo)) }
    } else {
      signs.push(sign(character))
    }
  }

  signs
}

// ## The rule

// How many brackets of this kind are left open by these signs.
spec fn depth(signs: [Sign], kind: Bracket) -> Int {
  signs.count(each => each == :opens(kind)) - signs.count(each => each == :closes(kind))
}

// A part in brackets runs from an opening one to its partner, or to the end if it has none.
pub spec fn is_part(title: [Sign], start: Int, end: Int) -> Bool {
  0 <= start < end <= title.size
    and title[start] is :opens(kind)
    and (end == title.size or depth(title[start..end], kind) == 0)
    and every inside in start + 1..end { depth(title[start..inside], kind) > 0 }
}

// Whether the title from `at` on has just these letters, once some of its parts are left out.
pub spec fn reads_as(title: [Sign], at: Int, letters: [Sign]) -> Bool {
  decreases title.size - at

  if not 0 <= at < title.size { return at == title.size and letters.size == 0 }
  (any end in at + 1..=title.size { is_part(title, at, end) and reads_as(title, end, letters) })
    or if title[at] is :letter(_) {
      letters.size > 0 and letters[0] == title[at] and reads_as(title, at + 1, letters[1..])
    } else {
      reads_as(title, at + 1, letters)
    }
}

// Two titles could be confused if they can be read as the same letters.
pub spec fn could_be_confused(a: [Sign], b: [Sign]) -> Bool {
  any letters: List<Sign> { reads_as(a, 0, letters) and reads_as(b, 0, letters) }
}

// ## Comparing

// If a part in brackets begins at `start`, returns the position after it. One that's never closed
// runs to the end.
fn part_end(title: [Sign], start: Size) -> Size? {
  claim every end: Int { (result == end) == is_part(title, start, end) }

  :opens(kind) = try title.get(start) else return none
  var open = 1
  for at in start + 1..title.size {
    invariant open == depth(title[start..at], kind)
    invariant every inside in start + 1..=at { depth(title[start..inside], kind) > 0 }

    if title[at] == :opens(kind) { open += 1 }
    if title[at] == :closes(kind) { open -= 1 }
    if open == 0 { return at + 1 }
  }

  title.size
}

spec fn can_skip(title: [Sign], at: Int, next: Int) -> Bool {
  is_part(title, at, next)
    or (0 <= at < title.size and title[at] is not :letter(_) and next == at + 1)
}

// Where a reader can get to from `at` without reading a letter.
fn skips(title: [Sign], at: Size) -> List<Size> {
  claim every next: Size { result.has(next) == can_skip(title, at, next) }
  claim result.size <= 2
  claim never panics

  var positions = List<Size>()
  if at < title.size and title[at] is not :letter(_) { positions.push(at + 1) }
  if part_end(title, at) is some(end) { positions.push(end) }
  positions
}

// How far two titles have been read, side by side.
data Place { in_a: Size, in_b: Size }

spec fn is_step(a: [Sign], b: [Sign], from: Place, to: Place) -> Bool {
  (can_skip(a, from.in_a, to.in_a) and to.in_b == from.in_b)
    or (can_skip(b, from.in_b, to.in_b) and to.in_a == from.in_a)
    or (from.in_a < a.size
      and from.in_b < b.size
      and a[from.in_a] is :letter(_)
      and a[from.in_a] == b[from.in_b]
      and to.in_a == from.in_a + 1
      and to.in_b == from.in_b + 1)
}

fn next_places(a: [Sign], b: [Sign], place: Place) -> List<Place> {
  claim every next: Place { result.has(next) == is_step(a, b, place, next) }
  claim never panics

  Place { in_a, in_b } = place
  var places = skips(a, in_a).map(next => Place { in_a: next, in_b })
  places.append(skips(b, in_b).map(next => Place { in_a, in_b: next }))
  if in_a < a.size and in_b < b.size and a[in_a] is :letter(_) and a[in_a] == b[in_b] {
    places.push(Place { in_a: in_a + 1, in_b: in_b + 1 })
  }

  places
}

// Whether they differ only in spacing, punctuation or parts in brackets. Each part may be read or
// left out, so "I Want You (Back)" is like both "I Want You Back" and "I Want You". No one key for
// each title could say that. Searching the places takes the same time however many ways there are
// to reach them.
pub fn are_alike(a: [Sign], b: [Sign]) -> Bool {
  claim result == could_be_confused(a, b)

  start = Place { in_a: 0, in_b: 0 }
  end = Place { in_a: a.size, in_b: b.size }
  reached = graph.reachable([start], place => next_places(a, b, place))

  // The search misses no step, so any shared reading takes it to the end. And it makes none up, so
  // the way to the end is a shared reading.
  prove is_closed(a, b, reached) and is_in_order(a, b, reached.keys())
  prove every letters: List<Sign> {
    if reads_as(a, 0, letters) and reads_as(b, 0, letters) { reached.has(end) }
  } by {
    reaches_the_end(a, b, reached, start, letters)
  }

  prove every at, place in reached.keys() {
    if place == end { could_be_confused(a, b) }
  } by {
    leads_back(a, b, reached.keys(), at, [])
  }

  reached.has(end)
}

// ## The harm that must never happen

pub spec fn letters_of(signs: [Sign]) -> [Sign] { signs.filter(each => each is :letter(_)) }

// Spacing, punctuation and the brackets themselves never tell two titles apart.
pub proof fn only_letters_tell_apart(a: [Sign], b: [Sign]) {
  require letters_of(a) == letters_of(b)
  claim are_alike(a, b)

  reads_in_full(a, 0)
  reads_in_full(b, 0)
}

// Nor does something more in brackets, wherever it is and whichever title has it.
pub proof fn an_added_part_never_tells_apart(a: [Sign], b: [Sign], open: Size, close: Size) {
  require open < close < b.size
  require b[open] is :opens(kind)
    and b[close] == :closes(kind)
    and every each in b[open + 1..close] { each != :opens(kind) and each != :closes(kind) }
  require letters_of(a) == letters_of(b[..open]) + letters_of(b[close + 1..])
  claim are_alike(a, b) and are_alike(b, a)

  reads_in_full(a, 0)
  reads_in_full(b, close + 1)
  prove is_part(b, open, close + 1)
  reads_up_to(b, 0, open, letters_of(b[close + 1..]))
}
