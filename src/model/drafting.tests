// Writes a bill from its outline, and keeps track of what each phrase should mean to the command.
import ./outline { Item, Listing, Portion, Span, World }
import ./vocabulary { BlockWord, Gap, Hyphen, ListedTract, Place, Wrap, blocks, wrapped }

pub data Naming { place: Place, label: Text, line: Int }

// A bill, and what its writer meant by it.
pub type Draft {
  pub readonly prose: Text = "AN ACT about ",
  gaps: Deque<Gap>,
  hyphen: Hyphen,
  described: List<Text>,  // every label that has a heading, however late
  leftovers: List<Place>,
  label: Text? = none,
  pub readonly labels: List<Text> = [],
  is_after_name: Bool = false,  // with no full stop, heading or unread number since
  namings: List<Naming> = [],
  pub readonly unknown_names: List<Text> = [],
  pub readonly misreadings: List<Text> = [],
  pub readonly notes: List<Text> = [],
  unread_notes: List<Text> = [],  // These come after the other notes on their section.
}

pub fn Draft.of(world: World) -> Draft {
  described = world.sections.map(section => copy section.label.shown)
  var draft = Draft { gaps: Deque(), hyphen: world.hyphen, described, leftovers: world.leftovers() }
  var headings_with_units = List<(Text, Int)>()
  for gap in world.gaps { draft.gaps.push_back(gap) }
  draft.write_items(world.preamble)
  for section in world.sections {
    draft.prose.add("{section.follows.text}{section.form.before}")
    (label, line) = (section.label.shown, draft.line())
    (noun, sign) = section.form.word.cut(' ')
    draft.prose.add("{wrapped(noun, section.wrap)} {sign else ""} ")
    draft.prose.add("{section.label.spelling}{section.form.after}")
    draft.label = label
    draft.is_after_name = false
    draft.labels.push_unique(label)
    has_units = section.items.any(item => item.names_a_place(draft.leftovers))
    if headings_with_units.first_where(heading => heading.0 == label) is some((_, first)) {
      message = "line {line}: District {label} is read as continuing from line {first}"
      if has_units and not section.form.adds {
        draft.misreadings.push("error: {message}")
      } else {
        draft.notes.push("note: {message}")
      }
    }

    draft.write_items(section.items)
    if has_units { headings_with_units.push((label, line)) }
  }

  draft.prose.add("no other land")
  draft
}

fn Draft.line(self) -> Int { @prose.count("\n") + 1 }

// Returns the line that the phrase starts on.
fn Draft.write(edit self, phrase: Str) -> ignorable Int {
  line = @line()
  for word in phrase.words() {
    gap = @gaps.pop_front() else :space
    @gaps.push_back(gap)
    @prose.add("{word.replace("-", @hyphen.text)}{gap.text}")
  }

  line
}

// Only a description names units this way.
fn Draft.name(edit self, places: [Place], line: Int) {
  label = @label else return
  for place in places {
    if not @namings.any(naming => naming.place == place and naming.label == label) {
      @namings.push(Naming { place, label, line })
    }
  }
}

fn Draft.write_name(edit self, place: Place, spelling: Str) {
  @name_in_full(place, @write(spelling))
}

fn Draft.name_in_full(edit self, place: Place, line: Int) {
  @name([place], line)
  @report_if_early(place.spelling, line)
}

fn Draft.report_if_early(edit self, spelling: Str, line: Int) {
  if @label is none {
    @misreadings.push(
      "error: line {line}: {spelling} comes before any district's heading, so it's ignored here"
    )
  }
}

fn Draft.write_unknown_name(edit self, spelling: Str) {
  @report_unknown(spelling, @write(spelling))
}

fn Draft.report_unknown(edit self, spelling: Str, line: Int) {
  label = @label else return
  @unknown_names.push(
    "error: line {line}: District {label} names \"{spelling}\", which isn't in the catalog"
  )
}

fn Draft.write_items(edit self, items: [Item]) {
  for at, item in items {
    @write_item(item, later: items[at + 1..])
    if item is :share(_) { continue }

    // Without this, a "Blocks 3" that comes next would be more of the block's list.
    if item is :name(place) | :shouted(place)
        and place.starts_a_list()
        and items.get(at + 1) == :unknown(:plural) {
      @write("only")
    }

    @write("and")
  }

  @notes.append(replace(edit @unread_notes, []))
}

fn Draft.write_word(edit self, word: Str, is_shorthand: Bool) {
  line = @write(word)
  if is_shorthand and @label is some(label) {
    @misreadings.push(
      "error: line {line}: District {label} uses \"{word}\", which isn't understood: name each unit in full"
    )
  }
}

fn Draft.write_unread_number(edit self, number: Str) {
  @write_word(number, is_shorthand: @is_after_name)
  @is_after_name = false
}

fn Draft.write_punctuated(edit self, words: Str) {
  @prose.add(words)
  if words.contains(".") { @is_after_name = false }
}

fn Draft.write_wrapped(edit self, word: Str, wrap: Wrap) -> Int {
  line = @line()
  @prose.add("{wrapped(word, wrap)} ")
  line
}

fn Draft.doubt_heading(edit self, quoted: Str, line: Int, precedes_unit: Bool) {
  label = @label else return
  message = "line {line}: \"{quoted}\" isn't read as a heading, so District {label} continues"
  if precedes_unit {
    @misreadings.push("error: {message}")
  } else {
    @unread_notes.push("note: {message}")
  }
}

fn Draft.write_item(edit self, item: Item, later: [Item]) {
  precedes_unit = later.any(other => other.names_a_place(@leftovers))
  if item.is_a_name() { @is_after_name = true }
  match item {
    :name(place) => @write_name(place, place.spelling)
    :shouted(place) => @write_name(place, place.spelling.upper_ascii())
    :overlapping => {
      @write_name(:block, Place.block.spelling)
      @write("of")
      @write_name(:short, Place.short.spelling)
    }
    :unknown(stranger) => @write_unknown_name(stranger.spelling)
    :voting_district(form, voting, label) => {
      // The catalog has Voting District 1.
      number = if label == :number { "7" } else { label.spelling }
      @write_punctuated(form.before)
      @write_unknown_name("{voting.spelling} {form.word} {number}".replace("# ", "#"))
      @prose.add("{form.after}water ")
    }
    :reference(other) => {
      @write("what borders")
      line = @write("District {other.spelling},")
      label = @label else return
      if label == other.shown { return }

      message = "line {line}: District {other.shown} is read as a passing reference, within District {label}"
      if precedes_unit and not @described.has(other.shown) {
        @misreadings.push("error: {message}")
      } else {
        @notes.push("note: {message}")
      }
    }
    :unread_heading(wrap) => {
      title_line = @write("Third")
      word_line = @write_wrapped("District", wrap)
      @write("consists of water")
      if precedes_unit and wrap is not none {
        @doubt_heading("District", word_line, precedes_unit)
      } else {
        @doubt_heading("Third District", title_line, precedes_unit)
      }
    }
    :district_word(title, wrap) => {
      @write(title.before)
      line = @write_wrapped(title.word, wrap)
      @write("takes in water")
      if precedes_unit { @doubt_heading(title.word, line, precedes_unit) }
    }
    :followed(place, link, :number) if place.starts_a_list() and link.makes_list => {
      (opening, number) = place.spelling.cut_last(' ')
      (name_line, number_line) = (@write(opening), @write(number else panic("it ends with one")))
      @name_in_full(place, if @label is none { name_line } else { number_line })
      @write(link.text)
      @report_unknown("Tract 7 Block 2", @write("2 only"))
    }
    :followed(place, link, follower) => {
      @write_name(place, place.spelling)
      @write(link.text)
      if follower.is_number {
        @write_unread_number(follower.spelling)
      } else {
        @write_word(follower.spelling, is_shorthand: link == :nothing and follower.makes_range)
      }
    }
    :stray_number(stray) => {
      @write(stray.before)
      if stray.counts { @write_unread_number("14") } else { @write("14") }
      @write(stray.after)
    }
    :full_stop => @write_punctuated("water. ")
    :portion(portion) => @write_portion(portion)
    :tract_list(first, more, closing) => {
      @write("Tracts")
      @write_listed_tract(first)
      for (separator, tract) in more {
        @write(separator.text)
        @write_listed_tract(tract)
      }

      @write_word(closing.word, is_shorthand: closing == :range)
    }
    :share(share) => {
      is_misread = later.first() is some(next) and next.is_taken_whole_after(share)
      @write_word(share.word, is_shorthand: share.is_partial and is_misread)
      @write(share.link)
    }
    :exclusion(word) =>
      @write_word(word.spelling, is_shorthand: later.any(other => other.is_a_name()))
  }
}

fn Draft.write_listed_tract(edit self, tract: ListedTract) {
  line = @write(tract.spelling)
  @name(tract.places(), line)
  name = "Tract {tract.spelling}"
  if tract.places().is_empty() { @report_unknown(name, line) } else { @report_if_early(name, line) }
}

fn Draft.write_portion(edit self, portion: Portion) {
  @write(portion.lead.text)
  tract_line = @write("Tract 7")
  var listed = blocks.map(block => (block, tract_line))
  if portion.is_remainder() {
    listed = @leftovers.map(block => (block, tract_line))
    if listed.is_empty() and @label is some(label) {
      @misreadings.push(
        "error: line {tract_line}: District {label} names the remainder of Tract 7, but nothing is left of it"
      )
    }
  }

  if portion.list is some((mark, listing)) {
    @write(mark.text)
    listed = @write_listing(listing)
  }

  if portion.exception is some((excepting, listing)) {
    @write(excepting.text)
    _ = @write_listing(listing)
  }

  var ends_with_list = portion.list is not none or portion.exception is not none
  if portion.opening_block() is some(own) and (portion.is_one_name() or @label is none) {
    @name_in_full(own, tract_line)
    ends_with_list = false
  } else {
    @report_if_early("Tract 7", tract_line)
  }

  for (place, line) in listed {
    if portion.keeps(place) { @name([place], line) }
  }

  is_shorthand = portion.closing == :range or (portion.closing == :of and ends_with_list)
  @write_word(portion.closing.word, is_shorthand)
}

// Returns each block that's listed, with its line.
fn Draft.write_listing(edit self, listing: Listing) -> List<(Place, Int)> {
  var listed = @write_span(listing.word, listing.span)
  for (separator, word, span) in listing.more {
    @write(separator.text)
    listed.append(@write_span(word, span))
  }

  listed
}

fn Draft.write_span(edit self, word: BlockWord?, span: Span) -> List<(Place, Int)> {
  @write(word?.text else "")
  (first, line) = (span.first, @line())
  if not first.is_known() { @report_unknown("Tract 7 Block {first.spelling}", line) }
  if span.rest is some((joint, repeated, end)) {
    if joint == :hyphen {
      @prose.add("{first.spelling}{@hyphen.text}")
    } else {
      @write("{first.spelling} {joint.text}")
    }

    @write(repeated?.text else "")
    last_line = @write(end.spelling)
    if not end.is_known() { @report_unknown("Tract 7 Block {end.spelling}", last_line) }
    if first.is_known() and end.is_known() and first.value > end.value and @label is some(label) {
      @misreadings.push(
        "error: line {line}: District {label} has a backward range: {first.spelling} to {end.spelling}"
      )
    }
  } else {
    @write(first.spelling)
  }

  span.places().map(place => (place, line))
}

pub fn Draft.claims_on(self, place: Place) -> List<Naming> {
  @namings.filter(naming => naming.place == place)
}

// In the order that they're named.
pub fn Draft.places_of(self, label: Str) -> List<Place> {
  @namings
    .filter(naming => naming.label == label and @claims_on(naming.place).size == 1)
    .map(naming => naming.place)
}
