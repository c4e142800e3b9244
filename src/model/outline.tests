// What's generated for the model: the outline of a bill, with its catalog and touching list.
import ./vocabulary {
  BlockWord, Closing, Ending, Excepting, Exclusion, Follower, Form, Gap, Hyphen, Joint, Label, Lead,
  Link, ListedTract, Mark, Numeral, Place, Separator, Share, Stranger, Stray, Title, Voting, Wrap,
  blocks,
}

pub data Span { first: Numeral, rest: (Joint, BlockWord?, Numeral)? }
pub type MoreSpans = List<(Separator, BlockWord?, Span)> where it.size <= 3
pub data Listing { word: BlockWord, span: Span, more: MoreSpans }

pub fn Span.places(self) -> List<Place> {
  last = if @rest is some((_, _, numeral)) { numeral } else { @first }
  if not @first.is_known() or not last.is_known() { return [] }
  blocks.filter(block => block.number is some(number) and @first.value <= number <= last.value)
}

fn Listing.places(self) -> List<Place> {
  @span.places() + @more.flat_map(((_, _, span)) => span.places())
}

// A mention of Tract 7.
pub data Portion {
  lead: Lead,
  list: (Mark, Listing)?,
  exception: (Excepting, Listing)?,
  closing: Closing,
}

pub fn Portion.is_remainder(self) -> Bool {
  @lead.asks_for_rest and @list is none and @exception is none
}

pub fn Portion.keeps(self, place: Place) -> Bool {
  not (@exception is some((_, listing)) and listing.places().has(place))
}

// The block whose own name the mention starts with.
pub fn Portion.opening_block(self) -> Place? {
  (mark, listing) = try @list
  if listing.span.rest is some((:hyphen, _, _)) { return none }
  opening = "Tract 7{mark.text} {listing.word.text} {listing.span.first.spelling}"
  blocks.first_where(block => block.spelling == opening)
}

// Whether the mention is a block's own name, and no more.
pub fn Portion.is_one_name(self) -> Bool {
  @opening_block() is not none
    and @exception is none
    and @list is some((_, listing))
    and listing.span.rest is none
    and listing.more.is_empty()
}

pub type MoreTracts = List<(Separator, ListedTract)> where it.size <= 3

pub type Item =
  | name(Place)
  | shouted(Place)
  | overlapping  // "Tract 12, Block 3 of Tract 1", where the earlier name wins a tie
  | unknown(Stranger)
  | reference(Label)
  | unread_heading(Wrap)
  | district_word(Title, Wrap)
  | followed(Place, Link, Follower)
  | exclusion(Exclusion)
  | stray_number(Stray)
  | full_stop
  | share(Share)                          // of the next item
  | voting_district(Form, Voting, Label)  // written as a heading would be, and not in the catalog
  | portion(Portion)
  | tract_list(ListedTract, MoreTracts, Closing)

pub fn Item.is_a_name(self) -> Bool {
  self is :name(_)
    | :shouted(_)
    | :overlapping
    | :followed(_, _, _)
    | :portion(_)
    | :tract_list(_, _, _)
}

// Whether the share's words lead to this item's name, and no list says which blocks they mean.
pub fn Item.is_taken_whole_after(self, share: Share) -> Bool {
  match self {
    :followed(place, link, :number) if place.starts_a_list() and link.makes_list => false
    :portion(portion) => {
      is_adjacent = match portion.lead {
        :nothing => true
        :remainder => portion.is_remainder() and share.link.lower_ascii() == "of"
        :balance | :rest => portion.is_remainder()
        :census | :said => false
      }

      has_list = portion.list is not none or portion.exception is not none
      is_adjacent and (not has_list or portion.is_one_name())
    }
    else => @is_a_name()
  }
}

fn Item.places(self, leftovers: [Place]) -> List<Place> {
  match self {
    :name(place) | :shouted(place) | :followed(place, _, _) => [place]
    :overlapping => [:block, :short]
    :portion(portion) if portion.is_remainder() => leftovers
    :portion(portion) => {
      listed = if portion.list is some((_, listing)) { listing.places() } else { blocks }
      listed.filter(place => portion.keeps(place))
    }
    :tract_list(first, more, _) => first.places() + more.flat_map(((_, tract)) => tract.places())
    else => []
  }
}

pub fn Item.names_a_place(self, leftovers: [Place]) -> Bool { not @places(leftovers).is_empty() }

pub data Section { follows: Ending, form: Form, wrap: Wrap, label: Label, items: List<Item> }
pub type Sections = List<Section> where 1 <= it.size <= 5

pub type BytePerPlace = [u8; Place.all.size]

pub data World {
  populations: BytePerPlace,
  touches: List<(Place, Place)>,
  preamble: List<Item>,
  sections: Sections,
  gaps: List<Gap>,  // used in turn between an item's words
  hyphen: Hyphen,
}

// The blocks that no section names, unless by a remainder.
pub fn World.leftovers(self) -> List<Place> {
  given = @sections.flat_map(section => section.items.flat_map(item => item.places(leftovers: [])))
  blocks.filter(block => not given.has(block))
}

pub fn World.population(self, places: [Place]) -> Int {
  places.sum(place => Int(@populations[Int(place)]))
}

pub fn World.catalog_file(self) -> Text {
  rows = Place.all.map(place => {
    block = if place.number is some(number) { "Tract 7,{number}" } else { "," }
    "\"{place.spelling}\",{@population([place])},{block}\n"
  })

  "name,population,tract_name,block_number\n{rows.join("")}"
}

pub fn World.touching_file(self) -> Text {
  "unit,neighbor\n{@touches.map(((a, b)) => "\"{a.spelling}\",\"{b.spelling}\"\n").join("")}"
}
