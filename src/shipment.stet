// A family's request to have its find shipped. The row stays once the find has been, and is removed
// if the approval ends in any other way.
import server/private_rows { Private }
import ../share/words

pub type Address = Text
  where not it.is_blank() and it.char_count() <= 300, "Enter an address of up to 300 characters."

pub data Destination { address: Address }

// The destination's owner is the family. `request_id` is made with the request, and gives its place
// in line. `revision` is made anew at each change.
pub data Shipment {
  request_id: Text,
  revision: Text,
  destination: Private<Destination>,
  tracking: Text? = none,
}

// A shipment as its family and the rangers see it.
pub data Parcel { address: Address, tracking: Text? }

// Returns it without its spaces, or none if it's no tracking number.
pub fn tracking_number(typed: Str) -> Text? {
  number = words.without_spaces(typed)
  is_plain = number.bytes.all(it => it is '0'..='9' | 'a'..='z' | 'A'..='Z')
  if not is_plain or number.size > 40 { return none }
  if 2 * number.bytes.count(it => it.is_digit()) < number.size { return none }
  number
}

// What a family could read in a tracking number: the whole of it, and each run of letters. Runs of
// one or two are left out, since real numbers are full of them.
pub fn readable_parts(number: Str) -> Text {
  letters = words.text_of(number.chars.list().map(it => if it.is_digit() { ' ' } else { it }))
  "{number} {letters.words().list().filter(it => it.size >= 3).join(" ")}"
}

test tracking_number {
  "1Z 999 AA1 0123456784" => "1Z999AA10123456784"
  " ab\u{a0}12\n"         => "ab12"
  "abc12"                 => none
  "Lavender"              => none
  "12-34"                 => none
  "12é4"                  => none
}

expect tracking_number("1 ".repeat(40)) == "1".repeat(40)
expect tracking_number("1".repeat(41)) is none
