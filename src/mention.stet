// What a bill says to give units to a district.
import idmap { Id }
import ./catalog { Tract }
import ./naming { Naming }
import ./quotes { Quote }

// A unit's name, a whole tract, a tract with a block list or an exception, a remainder or a tract
// list. It has the words from `start` up to but not including `end`.
pub data Mention {
  start: Size,
  end: Size,
  namings: List<Naming> = [],
  lists_blocks: Bool = false,  // whether a block list or an exception was read
  unknown_names: List<Quote> = [],
  backward_ranges: List<Quote> = [],
  trailing_of: Quote? = none,  // as in "Tract 11, Block 1000 of Tract 12"
  remainder: Remainder? = none,
} where start < end

// `name` has the catalog's spelling of the tract, and the line that the bill names it on.
pub data Remainder { tract: Id<Tract>, name: Quote }

// Whether each mention ends before the next one starts, so no word is part of two.
pub spec fn are_in_order(found: [Mention], word_count: Int) -> Bool {
  every j, later in found {
    later.end <= word_count and every i in 0..j { found[i].end <= later.start }
  }
}
