// Finds the catalog's names among a bill's words. Where names overlap, the longest wins.
import extra/multi_search
import ./catalog { Catalog, Place }
import ./words { Word }

// A place's name, in the words from `start` up to but not including `end`. `length` counts the
// name's characters, apart from spaces.
pub data Name { place: Place, start: Size, end: Size, length: Size } where start < end

pub data NameTooLong {}

// A searcher's tables take hundreds of bytes for each byte of its names, and can't hold all of a
// large state's blocks. So the names are searched for in batches of about this size.
const default_batch_bytes = 1 << 20

// Returns the names that win, in the order of the text.
pub fn find(catalog: Catalog, text: [Word], batch_bytes: Int = default_batch_bytes) -> List<Name> {
  claim if succeeds { are_in_order(result, text.size) }

  // The search itself is only tested. This says what becomes of the names that it finds.
  claim if find_all(catalog, text, batch_bytes) returns candidates {
    succeeds and are_winners(result, candidates)
  }

  keep_longest(find_all(catalog, text, batch_bytes), text.size).sorted_by(name => name.start)
}

// Whether each name ends before the next one starts, so no word is part of two names.
pub spec fn are_in_order(found: [Name], word_count: Int) -> Bool {
  every j, later in found {
    later.end <= word_count and every i in 0..j { found[i].end <= later.start }
  }
}

// Whether a name only loses to a longer one that overlaps it and is kept, or an earlier one as
// long.
spec fn are_winners(winners: [Name], candidates: [Name]) -> Bool {
  (every kept in winners { candidates.has(kept) }) and every candidate in candidates {
    any kept in winners {
      overlap(kept, candidate) and ranks_with_or_above(kept, candidate)
    }
  }
}

// Returns every name, including those that overlap.
fn find_all(catalog: Catalog, text: [Word], batch_bytes: Int) -> List<Name> {
  haystack = Haystack.of(text)
  var found = List<Name>(), batch = List<Needle>(), bytes = 0
  places = catalog.units.by_id.ids().map(unit => Place.unit(unit))
    + catalog.tracts.by_id.ids().map(tract => Place.tract(tract))
  for place in places {
    needle = Needle { place, text: " {key_of(catalog, place)} " }
    bytes += needle.text.size
    batch.push(needle)
    if bytes >= batch_bytes {
      found.append(haystack.search(batch))
      batch.clear()
      bytes = 0
    }
  }

  found + haystack.search(batch)
}

fn key_of(catalog: Catalog, place: Place) -> Str {
  match place {
    :unit(unit) => catalog.units.name_of(unit)
    :tract(tract) => catalog.tracts.name_of(tract)
  }
}

// Both of these have a space on each side of every word's key, so only whole words can match.
type Needle { place: Place, text: Text }
type Haystack { text: Text, spaces: List<Size> }  // spaces[i] is where the space before word i is.

fn Haystack.of(words: [Word]) -> Haystack {
  var text = " ", spaces: List<Size> = [0]
  for word in words {
    text.add(word.key())
    spaces.push(text.size)
    text.push(' ')
  }

  Haystack { text, spaces }
}

fn Haystack.word_after(self, space: Int) -> Size { @spaces.partition_point(at => at < space) }

fn Haystack.search(self, needles: [Needle]) -> List<Name> {
  searcher = multi_search.compile(needles.map(needle => needle.text.bytes), :overlapping, false)
    else fail NameTooLong {}

  var found = List<Name>()
  searcher.each_end(@text.bytes, (end, index) => {
    needle = needles[index]
    found.push(Name {
      place: needle.place,
      start: @word_after(end - needle.text.size),
      end: @word_after(end - 1),
      length: needle.text.char_count() - needle.text.count(" "),
    })
  })

  found
}

spec fn overlap(a: Name, b: Name) -> Bool { a.start < b.end and b.start < a.end }

spec fn ranks_with_or_above(a: Name, b: Name) -> Bool {
  a.length > b.length or (a.length == b.length and a.start <= b.start)
}

fn keep_longest(candidates: [Name], word_count: Size) -> List<Name> {
  require candidates.all(name => name.end <= word_count)

  claim are_winners(result, candidates)

  // No word is part of two names.
  claim every j in 0..result.size {
    every i in 0..j { not overlap(result[i], result[j]) }
  }

  ranked = candidates.sorted_by(name => (-name.length, name.start))
  var winners = List<Name>(), is_taken = List.filled(word_count, false)
  for at, name in ranked {
    invariant every word in 0..word_count {
      is_taken[word] == any kept in winners { kept.start <= word < kept.end }
    }

    invariant every kept in winners { ranked[..at].has(kept) }

    invariant every done in ranked[..at] {
      any kept in winners { overlap(kept, done) and ranks_with_or_above(kept, done) }
    }

    // Two names that overlap both have the word where the later one starts.
    prove every kept in winners {
      if overlap(kept, name) { is_taken[max(kept.start, name.start)] }
    }

    if take_if_free(edit is_taken, name) { winners.push(name) }
  }

  winners
}

// Marks a name's words as taken and returns true, unless one of them already is.
fn take_if_free(edit is_taken: [Bool], name: Name) -> Bool {
  require name.end <= is_taken.size
  claim result == every word in name.start..name.end { not (old is_taken)[word] }
  claim every word in 0..is_taken.size {
    is_taken[word] == ((old is_taken)[word] or (result and name.start <= word < name.end))
  }

  for word in name.start..name.end {
    if is_taken[word] { return false }
  }

  for word in name.start..name.end { is_taken[word] = true }
  true
}
