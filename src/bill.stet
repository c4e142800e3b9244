// What a bill was read to say: a description for each heading, and any names before the first.
part verdict_rules

import idmap { Id }
import ./catalog { Unit }
import ./naming { Naming, lists }
import ./preamble { EarlyName }
import ./quotes { Quote }

pub data Bill { descriptions: List<Description> = [], preamble: List<EarlyName> = [] }

pub data Description {
  district: Text,
  line: Size,
  says_also: Bool = false,  // as in "District 1 shall also include"
  namings: List<Naming> = [],
  mention_count: Size = 0,          // even those that name no unit
  unknown_names: List<Quote> = [],  // what looks like a unit's name, but isn't in the catalog
  doubts: List<Doubt> = [],         // in the order of the text
}

// Words that may have been misread. Some are only errors if their description goes on to name
// something, which the two counts show. A title needs a unit after it, or no unit is in the wrong
// district. An exclusion only needs a mention, even one that names no unit.
pub data Doubt { kind: DoubtKind, quote: Quote, namings_before: Size, mentions_before: Size }

pub type DoubtKind =
  | exclusion        // a word such as "except"
  | range_word       // a word such as "through", straight after a mention
  | trailing_of      // "of", straight after a block list
  | unread_number    // the first one after a mention
  | part_of          // a word such as "part", before a mention that's read as a whole
  | backward_range   // a range of blocks whose first number is the greater
  | empty_remainder  // the name of a tract that has no blocks left for its remainder
  | reference        // the label of another district that's referred to in passing
  // Words that may start another district. If they're no error, they get a note that quotes the
  // title, or nothing if they don't look like one.
  | unread_heading(title: Quote?)

pub fn Description.add_doubt(edit self, kind: DoubtKind, take quoted: Quote) {
  @doubts.push(Doubt {
    kind,
    quote: quoted,
    namings_before: @namings.size,
    mentions_before: @mention_count,
  })
}

pub spec fn describes(descriptions: [Description], label: Text, unit: Id<Unit>) -> Bool {
  any description in descriptions {
    description.district == label and lists(description.namings, unit)
  }
}
