// Decides which registered work a planned song is. It never guesses.
import json { Json }
import ./licenses { WorkId }
import ./likeness {
  Sign, are_alike, could_be_confused, exact_key, only_letters_tell_apart, spelling,
}
import ./works { Catalog }

// A result of searching the registry.
pub data Listing {
  id: WorkId,
  title: Text,
  other_titles: List<Text> = [],
  writers: List<Text> = [],
}

pub Listing is Json

pub type Match = work(WorkId) | doubt(Doubt)

pub fn Match.work_id(self) -> WorkId? {
  if self is :work(id) { id } else { none }
}

pub type Doubt =
  | ambiguous(List<Listing>)
  | not_found(List<Listing>)   // It holds what the search found instead.
  | wrong_title(WorkId, Text)  // The work's own record has this other title.

// Whether the work has this title, as its main one or as another.
pub fn is_titled(title: Str, main_title: Str, other_titles: [Text]) -> Bool {
  claim result
    == (exact_key(main_title) == exact_key(title)
      or any other in other_titles { exact_key(other) == exact_key(title) })

  key = exact_key(title)
  exact_key(main_title) == key or other_titles.any(other => exact_key(other) == key)
}

// `planned` is the spelling of a title in the song list.
fn Listing.could_be(self, planned: [Sign]) -> Bool {
  claim result
    == (could_be_confused(planned, spelling(@title))
      or any other in @other_titles { could_be_confused(planned, spelling(other)) })

  are_alike(planned, spelling(@title))
    or @other_titles.any(other => are_alike(planned, spelling(other)))
}

// Picks a work only if it has the title, and no other work could be confused with it.
pub fn match_title(title: Str, listings: [Listing]) -> Match {
  claim if result is :work(id) {
    listings.any(
      listing => listing.id == id and is_titled(title, listing.title, listing.other_titles)
    )
      and every listing in listings {
        if listing.could_be(spelling(title)) { listing.id == id }
      }
  }

  // A work that has the title and no rival is always picked.
  claim every only in listings {
    if is_titled(title, only.title, only.other_titles) and every listing in listings {
      if listing.could_be(spelling(title)) { listing.id == only.id }
    } {
      result == :work(only.id)
    }
  }

  // Two works that have the very title that was planned are never told apart by a guess.
  claim every a in listings {
    every b in listings {
      if a.id != b.id and a.title == title and b.title == title { result is :doubt(:ambiguous(_)) }
    }
  }

  // Nor are two that have it in another case or encoding, or among their other titles.
  claim if result is :work(id) {
    every listing in listings {
      if is_titled(title, listing.title, listing.other_titles) { listing.id == id }
    }
  }

  // The person is shown every work that the title could mean.
  claim if result is :doubt(:ambiguous(shown)) {
    every listing in listings { shown.has(listing) == listing.could_be(spelling(title)) }
  }

  planned = spelling(title)
  proof only_letters_tell_apart(planned, planned)
  candidates = listings.filter(listing => listing.could_be(planned))
  if candidates.any(candidate => candidate.id != candidates[0].id) {
    return :doubt(:ambiguous(candidates))
  }

  chosen = candidates.first_where(listing => is_titled(title, listing.title, listing.other_titles))
    else return :doubt(:not_found(listings))
  :work(chosen.id)
}

// Whether a person or the search chose the work, its own record has to have the title. Otherwise a
// slip in typing an id, or a search that's out of date, would check another song.
pub fn Match.confirmed(self, title: Str, catalog: Catalog) -> Match {
  claim if self is :work(id) { result == match_id(title, id, catalog) } else { result == self }

  if self is :work(id) { match_id(title, id, catalog) } else { self }
}

// If the catalog lacks the work, that's reported as one of its flaws.
pub fn match_id(title: Str, id: WorkId, catalog: Catalog) -> Match {
  claim if catalog.works.get(id) is some(work)
      and not is_titled(title, work.title, work.other_titles) {
    result == :doubt(:wrong_title(id, work.title))
  } else {
    result == :work(id)
  }

  if catalog.works.get(id) is some(work) and not is_titled(title, work.title, work.other_titles) {
    return :doubt(:wrong_title(id, work.title))
  }

  :work(id)
}
