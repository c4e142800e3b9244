// Recognizes what looks like a unit's name, without the catalog. In a description, one that's part
// of no mention is an unknown name.
import ./labels { label_of }
import ./words { Word }

// If something like "Tract No. 99", "Block Group 2" or "Voting District B" starts at this word,
// returns where it ends.
pub fn unit_name_end(text: [Word], start: Size) -> Size? {
  claim if result is some(end) { start < end <= text.size }

  lead = try words.unit_lead_at(text, start)
  number = try text.get(lead.end)
  is_name = match lead.kind {
    :tract_or_block => number.text[0].is_digit()
    :voting_district => label_of(number) is not none
    :loose => false
  }

  if is_name { lead.end + 1 } else { none }
}
