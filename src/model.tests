// A slow model of the command. It writes a bill from a generated outline, and works out the report
// from that outline, so it never reads prose and calls none of the program's code.

// These names overlap. One of them looks like a heading, and one like shorthand. Those that have a
// number are the blocks of Tract 7.
pub table Place | spelling: Str                       | number: Int? {
  tract         | "Tract 12"                          | none
  split         | "Tract 12.01"                       | none
  hyphenated    | "Tract 12-14"                       | none
  short         | "Tract 1"                           | none
  block         | "Tract 12, Block 3"                 | none
  reversed      | "Block 3 of Tract 1"                | none
  precinct      | "Voting District 1"                 | none
  ward          | "5th Ward Not Platted"              | none
  last_block    | "Tract 7 Block 1003"                | 1003
  first_block   | "Tract 7, Block 999"                | 999
  long_block    | "Block 1000, Tract 7, Adams County" | 1000
  other_block   | "Elm Park"                          | 1002
}

// In the order of their numbers.
const blocks: List<Place> = [:first_block, :long_block, :other_block, :last_block]

fn Place.starts_a_list(self) -> Bool { self is :first_block | :last_block }

pub table Label | spelling: Str | shown: Str {
  number        | "1"           | "1"
  padded        | "01"          | "1"
  roman         | "IV"          | "IV"
  lettered      | "12a"         | "12A"
}

// What a typesetter puts in a word that it breaks.
pub table Break | text: Str {
  hyphen        | "-\n"
  soft          | "\u{ad}\n"
  typeset       | "\u{2010} \r\n  "
  page_break    | "\u{ad}\n\n\u{c}"
}

// Where a word is broken, if it is.
pub type Wrap = (Break, u8)?

fn wrapped(word: Str, wrap: Wrap) -> Text {
  (mark, position) = wrap else return word
  at = 1 + position % (word.size - 1)
  "{word[..at]}{mark.text}{word[at..]}"
}

// Prose that has no label, and isn't known as a title.
pub table Title | before: Str                | word: Str {
  ordinal       | "the second supervisorial" | "district"
  plural        | "the second and third"     | "districts"
  plain         | "each"                     | "district"
}

// Each way to write a heading. None relies on how the text before it ends. `adds` is whether it
// announces an addition to a district.
pub table Form | before: Str         | word: Str      | after: Str                  | adds: Bool {
  sentence     | ". Sec. 2. "        | "District"     | " takes in "                | false
  item         | "; (b) The Senate " | "District No." | " takes in "                | false
  paragraph    | "\n\nHouse "        | "district"     | " takes in "                | false
  own_line     | "\nSENATE "         | "DISTRICT"     | "\n"                        | false
  colon        | " and then "        | "District #"   | ": "                        | false
  dash         | " and then "        | "District"     | "\u{2014}"                  | false
  verb         | " and the land of " | "District"     | " shall be\ncomposed of "   | false
  also         | " and "             | "District"     | " shall also include "      | true
  also_takes   | ". "                | "District No." | " ALSO\ntakes in "          | true
  also_early   | " and also "        | "District"     | " includes "                | false
  also_late    | ". "                | "District"     | " takes in, and also has, " | false
}

pub table Stranger | spelling: Str {
  suffixed         | "Tract 12.02"
  lettered         | "Tract 12-A"
  longer           | "Tract 123"
  plural           | "Blocks 3"
  group            | "Block Group 4"
  signed           | "Tract No. 12-North"
  precinct         | "Voting District 1-East"
}

// What stands between a name and a word that follows it.
pub table Link | text: Str | makes_list: Bool {
  nothing      | ""        | false
  comma        | ","       | true
  conjunction  | "and"     | true
  both         | ", AND"   | true
  swapped      | "and,"    | true
  two_commas   | ", ,"     | false
  alternative  | "or"      | false
  more_words   | ", and a" | false
}

pub table Follower | spelling: Str | makes_range: Bool | is_number: Bool {
  through          | "through"     | true              | false
  thru             | "Thru"        | true              | false
  to               | "TO"          | true              | false
  number           | "2"           | false             | true
  suffixed         | "14.01a"      | false             | true
  other            | "toward"      | false             | false
}

// The words around a number that belongs to no name and no list.
pub table Stray | before: Str  | after: Str | counts: Bool {
  semicolon     | ";"          | ""         | true
  ampersand     | "&"          | ""         | true
  dash          | "-"          | ""         | true
  misspelled    | "Block(s)"   | ""         | true
  aside         | "("          | "acres )"  | true
  sections      | "Section of" | ""         | true
  paragraph     | "("          | ")"        | false
  section       | "SECTION"    | ""         | false
}

// Words before a mention that may ask for only some of it.
pub table Share | word: Str  | link: Str    | is_partial: Bool {
  part          | "part"     | "of"         | true
  parts         | "Parts"    | "OF the"     | true
  portion       | "PORTION"  | "of Census"  | true
  portions      | "portions" | "of"         | true
  whole         | "all"      | "of the"     | false
  unlinked      | "part"     | "water, and" | false
  longer        | "rampart"  | "of"         | false
}

pub table Exclusion | spelling: Str {
  plain             | "except"
  participle        | "Excepting"
  shouted           | "EXCLUDING"
  negation          | "not"
}

pub table Voting | spelling: Str {
  plain          | "Voting"
  lower          | "voting"
  shouted        | "VOTING"
}

pub table Separator | text: Str {
  comma             | ","
  conjunction       | "and"
  both              | ", AND"
}

pub table Numeral | spelling: Str | value: Int {
  first           | "999"         | 999
  second          | "1000"        | 1000
  padded          | "01000"       | 1000
  gap             | "1001"        | 1001
  third           | "1002"        | 1002
  last            | "1003"        | 1003
}

pub table BlockWord | text: Str {
  singular          | "Block"
  plural            | "BLOCKS"
}

pub table Joint | text: Str {
  through       | "through"
  thru          | "Thru"
  to            | "to"
  hyphen        | "-"
}

pub data Span { first: Numeral, rest: (Joint, BlockWord?, Numeral)? }
pub type MoreSpans = List<(Separator, BlockWord?, Span)> where it.size <= 3
pub data Listing { word: BlockWord, span: Span, more: MoreSpans }

pub table Mark | text: Str {
  nothing      | ""
  colon        | ":"
  comma        | ","
}

pub table Excepting | text: Str {
  plain             | "except"
  with_for          | ", Except for"
  participle        | ", excepting"
  shouted           | "EXCLUDING"
}

// What follows a tract or a list, so that the next item isn't read as more of it.
pub table Closing | word: Str {
  plain           | "only"
  of              | "of"
  range           | "through"
}

// What comes before a tract's name.
pub table Lead | text: Str           | asks_for_rest: Bool {
  nothing      | ""                  | false
  remainder    | "the remainder of"  | true
  balance      | "BALANCE OF Census" | true
  rest         | "Rest of"           | true
  census       | "all of Census"     | false
  said         | "the rest of said"  | false
}

// A mention of Tract 7.
pub data Portion {
  lead: Lead,
  list: (Mark, Listing)?,
  exception: (Excepting, Listing)?,
  closing: Closing,
}

fn Portion.is_remainder(self) -> Bool {
  @lead.asks_for_rest and @list is none and @exception is none
}

pub table ListedTract | spelling: Str {
  unit                | "12"
  split               | "12.01"
  hyphenated          | "12-14"
  divided             | "7"
  unknown             | "99"
  suffixed            | "12-North"
}

pub type MoreTracts = List<(Separator, ListedTract)> where it.size <= 3

fn ListedTract.places(self) -> List<Place> {
  if self == :divided { return blocks }
  Place.all.filter(place => place.spelling == "Tract {@spelling}")
}

fn Numeral.is_known(self) -> Bool { blocks.any(block => block.number == @value) }

fn Span.places(self) -> List<Place> {
  last = if @rest is some((_, _, numeral)) { numeral } else { @first }
  if not @first.is_known() or not last.is_known() { return [] }
  blocks.filter(block => block.number is some(number) and @first.value <= number <= last.value)
}

fn Listing.places(self) -> List<Place> {
  @span.places() + @more.flat_map(((_, _, span)) => span.places())
}

fn Portion.keeps(self, place: Place) -> Bool {
  not (@exception is some((_, listing)) and listing.places().has(place))
}

// The block whose own name the mention starts with.
fn Portion.opening_block(self) -> Place? {
  (mark, listing) = try @list
  if listing.span.rest is some((:hyphen, _, _)) { return none }
  opening = "Tract 7{mark.text} {listing.word.text} {listing.span.first.spelling}"
  blocks.first_where(block => block.spelling == opening)
}

// Whether the mention is a block's own name, and no more.
fn Portion.is_one_name(self) -> Bool {
  @opening_block() is not none
    and @exception is none
    and @list is some((_, listing))
    and listing.span.rest is none
    and listing.more.is_empty()
}

pub type Item =
  | name(Place)
  | shouted(Place)
  | overlapping  // "Tract 12, Block 3 of Tract 1", where the earlier name wins a tie
  | unknown(Stranger)
  | reference(Label)
  | unread_heading(Wrap)
  | district_word(Title, Wrap)
  | followed(Place, Link, Follower)
  | exclusion(Exclusion)
  | stray_number(Stray)
  | full_stop
  | share(Share)                          // of the next item
  | voting_district(Form, Voting, Label)  // written as a heading would be, and not in the catalog
  | portion(Portion)
  | tract_list(ListedTract, MoreTracts, Closing)

fn Item.is_a_name(self) -> Bool {
  self is :name(_)
    | :shouted(_)
    | :overlapping
    | :followed(_, _, _)
    | :portion(_)
    | :tract_list(_, _, _)
}

// Whether the share's words lead to this item's name, and no list says which blocks they mean.
fn Item.is_taken_whole_after(self, share: Share) -> Bool {
  match self {
    :followed(place, link, :number) if place.starts_a_list() and link.makes_list => false
    :portion(portion) => {
      is_adjacent = match portion.lead {
        :nothing => true
        :remainder => portion.is_remainder() and share.link.lower_ascii() == "of"
        :balance | :rest => portion.is_remainder()
        :census | :said => false
      }

      has_list = portion.list is not none or portion.exception is not none
      is_adjacent and (not has_list or portion.is_one_name())
    }
    else => @is_a_name()
  }
}

fn Item.places(self, leftovers: [Place]) -> List<Place> {
  match self {
    :name(place) | :shouted(place) | :followed(place, _, _) => [place]
    :overlapping => [:block, :short]
    :portion(portion) if portion.is_remainder() => leftovers
    :portion(portion) => {
      listed = if portion.list is some((_, listing)) { listing.places() } else { blocks }
      listed.filter(place => portion.keeps(place))
    }
    :tract_list(first, more, _) => first.places() + more.flat_map(((_, tract)) => tract.places())
    else => []
  }
}

fn Item.names_a_place(self, leftovers: [Place]) -> Bool { not @places(leftovers).is_empty() }

pub table Gap | text: Str {
  space       | " "
  wide        | "\u{a0}\t"
  line        | "\n"
  indented    | "\r\n  "
}

pub table Hyphen | text: Str {
  plain          | "-"
  wrapped        | "-\n"
  double_spaced  | "-\r\n\r\n  "
  page_break     | "-\n\n\n\u{c}"
}

// How the text just before a heading ends. Most of these end with what could be a heading's title.
pub table Ending | text: Str {
  plain          | "no other land"
  state          | "no other land in this State"
  chamber        | "no other land for the Senate"
  wrapped        | "no other land for the\nHouse"
}

pub data Section { follows: Ending, form: Form, wrap: Wrap, label: Label, items: List<Item> }
pub type Sections = List<Section> where 1 <= it.size <= 5

pub data World {
  populations: [u8; 12],
  touches: List<(Place, Place)>,
  preamble: List<Item>,
  sections: Sections,
  gaps: List<Gap>,  // used in turn between an item's words
  hyphen: Hyphen,
}

// The blocks that no section names, unless by a remainder.
fn World.leftovers(self) -> List<Place> {
  given = @sections.flat_map(section => section.items.flat_map(item => item.places(leftovers: [])))
  blocks.filter(block => not given.has(block))
}

pub fn World.catalog_file(self) -> Text {
  rows = Place.all.map(place => {
    block = if place.number is some(number) { "Tract 7,{number}" } else { "," }
    "\"{place.spelling}\",{@population([place])},{block}\n"
  })

  "name,population,tract_name,block_number\n{rows.join("")}"
}

pub fn World.touching_file(self) -> Text {
  "unit,neighbor\n{@touches.map(((a, b)) => "\"{a.spelling}\",\"{b.spelling}\"\n").join("")}"
}

data Naming { place: Place, label: Text, line: Int }

// A bill, and what its writer meant by it.
pub type Draft {
  pub readonly prose: Text = "AN ACT about ",
  gaps: Deque<Gap>,
  hyphen: Hyphen,
  described: List<Text>,  // every label that has a heading, however late
  leftovers: List<Place>,
  label: Text? = none,
  labels: List<Text> = [],
  is_after_name: Bool = false,  // with no full stop, heading or unread number since
  namings: List<Naming> = [],
  unknown_names: List<Text> = [],
  misreadings: List<Text> = [],
  notes: List<Text> = [],
  unread_notes: List<Text> = [],  // These come after the other notes on their section.
}

pub fn World.draft(self) -> Draft {
  described = @sections.map(section => copy section.label.shown)
  var draft = Draft { gaps: Deque(), hyphen: @hyphen, described, leftovers: @leftovers() }
  var headings_with_units = List<(Text, Int)>()
  for gap in @gaps { draft.gaps.push_back(gap) }
  draft.write_items(@preamble)
  for section in @sections {
    draft.prose.add("{section.follows.text}{section.form.before}")
    (label, line) = (section.label.shown, draft.line())
    (noun, sign) = section.form.word.cut(' ')
    draft.prose.add("{wrapped(noun, section.wrap)} {sign else ""} ")
    draft.prose.add("{section.label.spelling}{section.form.after}")
    draft.label = label
    draft.is_after_name = false
    draft.labels.push_unique(label)
    has_units = section.items.any(item => item.names_a_place(draft.leftovers))
    if headings_with_units.first_where(heading => heading.0 == label) is some((_, first)) {
      message = "line {line}: District {label} is read as continuing from line {first}"
      if has_units and not section.form.adds {
        draft.misreadings.push("error: {message}")
      } else {
        draft.notes.push("note: {message}")
      }
    }

    draft.write_items(section.items)
    if has_units { headings_with_units.push((label, line)) }
  }

  draft.prose.add("no other land")
  draft
}

fn Draft.line(self) -> Int { @prose.count("\n") + 1 }

// Returns the line that the phrase starts on.
fn Draft.write(edit self, phrase: Str) -> ignorable Int {
  line = @line()
  for word in phrase.words() {
    gap = @gaps.pop_front() else :space
    @gaps.push_back(gap)
    @prose.add("{word.replace("-", @hyphen.text)}{gap.text}")
  }

  line
}

// Only a description names units this way.
fn Draft.name(edit self, places: [Place], line: Int) {
  label = @label else return
  for place in places {
    if not @namings.any(naming => naming.place == place and naming.label == label) {
      @namings.push(Naming { place, label, line })
    }
  }
}

fn Draft.write_name(edit self, place: Place, spelling: Str) {
  @name_in_full(place, @write(spelling))
}

fn Draft.name_in_full(edit self, place: Place, line: Int) {
  @name([place], line)
  @report_if_early(place.spelling, line)
}

fn Draft.report_if_early(edit self, spelling: Str, line: Int) {
  if @label is none {
    @misreadings.push(
      "error: line {line}: {spelling} comes before any district's heading, so it's ignored here"
    )
  }
}

fn Draft.write_unknown_name(edit self, spelling: Str) {
  @report_unknown(spelling, @write(spelling))
}

fn Draft.report_unknown(edit self, spelling: Str, line: Int) {
  label = @label else return
  @unknown_names.push(
    "error: line {line}: District {label} names \"{spelling}\", which isn't in the catalog"
  )
}

fn Draft.write_items(edit self, items: [Item]) {
  for at, item in items {
    @write_item(item, later: items[at + 1..])
    if item is :share(_) { continue }

    // Without this, a "Blocks 3" that comes next would be more of the block's list.
    if item is :name(place) | :shouted(place)
        and place.starts_a_list()
        and items.get(at + 1) == :unknown(:plural) {
      @write("only")
    }

    @write("and")
  }

  @notes.append(replace(edit @unread_notes, []))
}

fn Draft.write_word(edit self, word: Str, is_shorthand: Bool) {
  line = @write(word)
  if is_shorthand and @label is some(label) {
    @misreadings.push(
      "error: line {line}: District {label} uses \"{word}\", which isn't understood: name each unit in full"
    )
  }
}

fn Draft.write_unread_number(edit self, number: Str) {
  @write_word(number, is_shorthand: @is_after_name)
  @is_after_name = false
}

fn Draft.write_punctuated(edit self, words: Str) {
  @prose.add(words)
  if words.contains(".") { @is_after_name = false }
}

fn Draft.write_wrapped(edit self, word: Str, wrap: Wrap) -> Int {
  line = @line()
  @prose.add("{wrapped(word, wrap)} ")
  line
}

fn Draft.doubt_heading(edit self, quoted: Str, line: Int, precedes_unit: Bool) {
  label = @label else return
  message = "line {line}: \"{quoted}\" isn't read as a heading, so District {label} continues"
  if precedes_unit {
    @misreadings.push("error: {message}")
  } else {
    @unread_notes.push("note: {message}")
  }
}

fn Draft.write_item(edit self, item: Item, later: [Item]) {
  precedes_unit = later.any(other => other.names_a_place(@leftovers))
  if item.is_a_name() { @is_after_name = true }
  match item {
    :name(place) => @write_name(place, place.spelling)
    :shouted(place) => @write_name(place, place.spelling.upper_ascii())
    :overlapping => {
      @write_name(:block, Place.block.spelling)
      @write("of")
      @write_name(:short, Place.short.spelling)
    }
    :unknown(stranger) => @write_unknown_name(stranger.spelling)
    :voting_district(form, voting, label) => {
      // The catalog has Voting District 1.
      number = if label == :number { "7" } else { label.spelling }
      @write_punctuated(form.before)
      @write_unknown_name("{voting.spelling} {form.word} {number}".replace("# ", "#"))
      @prose.add("{form.after}water ")
    }
    :reference(other) => {
      @write("what borders")
      line = @write("District {other.spelling},")
      label = @label else return
      if label == other.shown { return }

      message = "line {line}: District {other.shown} is read as a passing reference, within District {label}"
      if precedes_unit and not @described.has(other.shown) {
        @misreadings.push("error: {message}")
      } else {
        @notes.push("note: {message}")
      }
    }
    :unread_heading(wrap) => {
      title_line = @write("Third")
      word_line = @write_wrapped("District", wrap)
      @write("consists of water")
      if precedes_unit and wrap is not none {
        @doubt_heading("District", word_line, precedes_unit)
      } else {
        @doubt_heading("Third District", title_line, precedes_unit)
      }
    }
    :district_word(title, wrap) => {
      @write(title.before)
      line = @write_wrapped(title.word, wrap)
      @write("takes in water")
      if precedes_unit { @doubt_heading(title.word, line, precedes_unit) }
    }
    :followed(place, link, :number) if place.starts_a_list() and link.makes_list => {
      (opening, number) = place.spelling.cut_last(' ')
      (name_line, number_line) = (@write(opening), @write(number else panic("it ends with one")))
      @name_in_full(place, if @label is none { name_line } else { number_line })
      @write(link.text)
      @report_unknown("Tract 7 Block 2", @write("2 only"))
    }
    :followed(place, link, follower) => {
      @write_name(place, place.spelling)
      @write(link.text)
      if follower.is_number {
        @write_unread_number(follower.spelling)
      } else {
        @write_word(follower.spelling, is_shorthand: link == :nothing and follower.makes_range)
      }
    }
    :stray_number(stray) => {
      @write(stray.before)
      if stray.counts { @write_unread_number("14") } else { @write("14") }
      @write(stray.after)
    }
    :full_stop => @write_punctuated("water. ")
    :portion(portion) => @write_portion(portion)
    :tract_list(first, more, closing) => {
      @write("Tracts")
      @write_listed_tract(first)
      for (separator, tract) in more {
        @write(separator.text)
        @write_listed_tract(tract)
      }

      @write_word(closing.word, is_shorthand: closing == :range)
    }
    :share(share) => {
      is_misread = later.first() is some(next) and next.is_taken_whole_after(share)
      @write_word(share.word, is_shorthand: share.is_partial and is_misread)
      @write(share.link)
    }
    :exclusion(word) =>
      @write_word(word.spelling, is_shorthand: later.any(other => other.is_a_name()))
  }
}

fn Draft.write_listed_tract(edit self, tract: ListedTract) {
  line = @write(tract.spelling)
  @name(tract.places(), line)
  name = "Tract {tract.spelling}"
  if tract.places().is_empty() { @report_unknown(name, line) } else { @report_if_early(name, line) }
}

fn Draft.write_portion(edit self, portion: Portion) {
  @write(portion.lead.text)
  tract_line = @write("Tract 7")
  var listed = blocks.map(block => (block, tract_line))
  if portion.is_remainder() {
    listed = @leftovers.map(block => (block, tract_line))
    if listed.is_empty() and @label is some(label) {
      @misreadings.push(
        "error: line {tract_line}: District {label} names the remainder of Tract 7, but nothing is left of it"
      )
    }
  }

  if portion.list is some((mark, listing)) {
    @write(mark.text)
    listed = @write_listing(listing)
  }

  if portion.exception is some((excepting, listing)) {
    @write(excepting.text)
    _ = @write_listing(listing)
  }

  var ends_with_list = portion.list is not none or portion.exception is not none
  if portion.opening_block() is some(own) and (portion.is_one_name() or @label is none) {
    @name_in_full(own, tract_line)
    ends_with_list = false
  } else {
    @report_if_early("Tract 7", tract_line)
  }

  for (place, line) in listed {
    if portion.keeps(place) { @name([place], line) }
  }

  is_shorthand = portion.closing == :range or (portion.closing == :of and ends_with_list)
  @write_word(portion.closing.word, is_shorthand)
}

// Returns each block that's listed, with its line.
fn Draft.write_listing(edit self, listing: Listing) -> List<(Place, Int)> {
  var listed = @write_span(listing.word, listing.span)
  for (separator, word, span) in listing.more {
    @write(separator.text)
    listed.append(@write_span(word, span))
  }

  listed
}

fn Draft.write_span(edit self, word: BlockWord?, span: Span) -> List<(Place, Int)> {
  @write(word?.text else "")
  (first, line) = (span.first, @line())
  if not first.is_known() { @report_unknown("Tract 7 Block {first.spelling}", line) }
  if span.rest is some((joint, repeated, end)) {
    if joint == :hyphen {
      @prose.add("{first.spelling}{@hyphen.text}")
    } else {
      @write("{first.spelling} {joint.text}")
    }

    @write(repeated?.text else "")
    last_line = @write(end.spelling)
    if not end.is_known() { @report_unknown("Tract 7 Block {end.spelling}", last_line) }
    if first.is_known() and end.is_known() and first.value > end.value and @label is some(label) {
      @misreadings.push(
        "error: line {line}: District {label} has a backward range: {first.spelling} to {end.spelling}"
      )
    }
  } else {
    @write(first.spelling)
  }

  span.places().map(place => (place, line))
}

fn Draft.claims_on(self, place: Place) -> List<Naming> {
  @namings.filter(naming => naming.place == place)
}

// In the order that they're named.
fn Draft.places_of(self, label: Str) -> List<Place> {
  @namings
    .filter(naming => naming.label == label and @claims_on(naming.place).size == 1)
    .map(naming => naming.place)
}

fn World.population(self, places: [Place]) -> Int {
  places.sum(place => Int(@populations[Int(place)]))
}

fn World.pieces(self, places: [Place]) -> List<List<Place>> {
  var pieces = List<List<Place>>()
  for start in places {
    if pieces.any(piece => piece.has(start)) { continue }
    var reached: List<Place> = [start]
    for _ in places {
      for (a, b) in @touches {
        if reached.has(a) and places.has(b) { reached.push_unique(b) }
        if reached.has(b) and places.has(a) { reached.push_unique(a) }
      }
    }

    pieces.push(reached)
  }

  pieces
}

// With at most three districts, a fraction is always in lowest terms.
fn mixed_number(top: Int, bottom: Int) -> Text {
  (whole, rest) = (top / bottom, top % bottom)
  if rest == 0 { return whole.with_commas() }
  if whole == 0 { "{rest}/{bottom}" } else { "{whole.with_commas()} {rest}/{bottom}" }
}

type Percent = Decimal(2)

fn World.row(self, label: Str, places: [Place], count: Int) -> Text {
  total = @population(Place.all)
  population = @population(places)
  excess = population * count - total
  sign = if excess > 0 { "+" } else if excess < 0 { "-" } else { "" }
  percent = if Percent.from_ratio(100 * excess.abs(), total, :half_even) is some(share) {
    "{sign}{share}%"
  } else {
    "n/a"
  }

  contiguous = if @pieces(places).size > 1 { "no" } else { "yes" }
  deviation = "{sign}{mixed_number(excess.abs(), count)}"
  "{label} {places.size} {population.with_commas()} {deviation} {percent} {contiguous}"
}

fn World.unit_errors(self, place: Place, claims: [Naming]) -> List<Text> {
  start = "error: {place.spelling} (population {@population([place])}) is named in"
  claimants = claims.map(naming => "District {naming.label} (line {naming.line})").join(" and ")
  match claims.size {
    0 => ["{start} no district"]
    1 => []
    2 => ["{start} {claimants}, and counts for neither"]
    else => ["{start} {claimants}, and counts for none of them"]
  }
}

fn World.district_errors(self, label: Str, places: [Place]) -> List<Text> {
  pieces = @pieces(places).sorted_by(piece => -piece.size)
  if pieces.size == 0 {
    return ["error: District {label} has no units that count for it"]
  }

  if pieces.size == 1 { return [] }

  others = pieces[0].size - 1
  var lines: List<Text> = [
    "error: District {label} isn't contiguous: it's in {pieces.size} pieces",
    "- {pieces[0][0].spelling}{if others == 0 { "" } else { " and {others.with_noun("other unit")}" }}",
  ]
  for piece in pieces[1..] {
    lines.push("- {piece.map(place => place.spelling).sorted().join("; ")}")
  }

  lines
}

// Returns the exit code, and the report in the form that `tidy_lines` gives.
pub fn World.expected(self, draft: Draft) -> (Int, List<Text>) {
  total = @population(Place.all)
  count = draft.labels.size
  errors = draft.unknown_names
    + Place.all.flat_map(place => @unit_errors(place, draft.claims_on(place)))
    + draft.labels.flat_map(label => @district_errors(label, draft.places_of(label)))
    + draft.misreadings
  error_count = errors.count(line => line.starts_with("error"))

  var lines: List<Text> = [
    "Total population: {total.with_commas()} in {Place.all.size} units",
    "Ideal population: {mixed_number(total, count)} for {count.with_noun("district")}",
    "",
    "District Units Population Deviation Percent Contiguous",
  ]
  for label in draft.labels { lines.push(@row(label, draft.places_of(label), count)) }
  lines.push("")
  lines.append(errors + draft.notes)
  lines.push(if error_count == 0 { "No errors." } else { "{error_count.with_noun("error")}." })
  (min(error_count, 1), lines)
}

// Drops what no rule settles: the columns' widths, and the order of the units within a piece.
pub fn tidy_lines(report: Str) -> List<Text> {
  report.lines().map(line => {
    piece = line.strip_prefix("  - ") else return line.words().list().join(" ")
    "- {piece.split_text("; ").list().sorted().join("; ")}"
  })
}
