// Why the search in `are_alike` gets to the end just when two titles can be read the same way.
part of likeness

// Every step from one of these places leads to another of them.
spec fn is_closed(a: [Sign], b: [Sign], reached: Set<Place>) -> Bool {
  every from in reached {
    every to: Place {
      if is_step(a, b, from, to) { reached.has(to) }
    }
  }
}

// Each of these places is the start, or one step on from an earlier one.
spec fn is_in_order(a: [Sign], b: [Sign], order: [Place]) -> Bool {
  every at in 0..order.size {
    order[at] == Place { in_a: 0, in_b: 0 }
      or any earlier in 0..at { is_step(a, b, order[earlier], order[at]) }
  }
}

// Returns where a reading goes on, if it doesn't read a letter at `at`.
spec fn skip_in(title: [Sign], at: Int, letters: [Sign]) -> Int? {
  claim if result is some(next) { can_skip(title, at, next) and reads_as(title, next, letters) }
  claim if result is none and reads_as(title, at, letters) {
    if at == title.size {
      letters.size == 0
    } else {
      letters.size > 0
        and title[at] is :letter(_)
        and letters[0] == title[at]
        and reads_as(title, at + 1, letters[1..])
    }
  }

  for next in at + 1..title.size + 1 {
    if can_skip(title, at, next) and reads_as(title, next, letters) { return next }
  }

  none
}

proof fn reaches_the_end(a: [Sign], b: [Sign], reached: Set<Place>, place: Place, letters: [Sign]) {
  require a.size <= 1 << 48, b.size <= 1 << 48
  require is_closed(a, b, reached), reached.has(place)
  require reads_as(a, place.in_a, letters), reads_as(b, place.in_b, letters)
  claim reached.has(Place { in_a: a.size, in_b: b.size })
  decreases a.size - place.in_a + b.size - place.in_b

  Place { in_a, in_b } = place
  if skip_in(a, in_a, letters) is some(next) {
    reaches_the_end(a, b, reached, Place { in_a: next, in_b }, letters)
  } else if skip_in(b, in_b, letters) is some(next) {
    reaches_the_end(a, b, reached, Place { in_a, in_b: next }, letters)
  } else if letters.size > 0 {
    reaches_the_end(a, b, reached, Place { in_a: in_a + 1, in_b: in_b + 1 }, letters[1..])
  }
}

// Walks back to the start, and gathers the letters that both titles had on the way.
proof fn leads_back(a: [Sign], b: [Sign], order: [Place], at: Int, letters: [Sign]) {
  require a.size <= 1 << 48, is_in_order(a, b, order), 0 <= at < order.size
  require letters.size <= a.size - order[at].in_a
  require reads_as(a, order[at].in_a, letters), reads_as(b, order[at].in_b, letters)
  claim could_be_confused(a, b)
  decreases at

  place = order[at]
  if order[..at].find_where(from => is_step(a, b, from, place)) is some(earlier) {
    from = order[earlier]
    if from.in_a == place.in_a or from.in_b == place.in_b {
      leads_back(a, b, order, earlier, letters)
    } else {
      leads_back(a, b, order, earlier, [a[from.in_a]] + letters)
    }
  }
}

proof fn reads_up_to(title: [Sign], at: Int, end: Int, rest: [Sign]) {
  require 0 <= at <= end <= title.size, reads_as(title, end, rest)
  claim reads_as(title, at, letters_of(title[at..end]) + rest)
  decreases end - at

  if at < end { reads_up_to(title, at + 1, end, rest) }
}

proof fn reads_in_full(title: [Sign], at: Int) {
  require 0 <= at <= title.size
  claim reads_as(title, at, letters_of(title[at..]))

  reads_up_to(title, at, title.size, [])
}
