// Guesses which listings are the same business. It only suggests, and a person decides.
import text_search
import ../../src/businesses { Details }

const shortest_name = 4
const local_number_size = 7

pub fn look_alike(name: Str, phone: Str, other: Details) -> Bool {
  names_overlap(squeezed(name), squeezed(other.name))
    or (local_number(phone) is some(number) and local_number(other.phone) == number)
}

fn names_overlap(first: [u8], second: [u8]) -> Bool {
  min(first.size, second.size) >= shortest_name
    and (first.contains(second) or second.contains(first))
}

// Drops what people spell differently: capitals, accents, spaces and punctuation.
fn squeezed(name: Str) -> List<u8> {
  folded = text_search.fold(name.replace("&", "and").replace("’", ""))
  folded.bytes.filter(byte => byte is not ' ' | '\'' | '-' | '.' | ',')
}

// The end of a phone number, which is the same with or without its area code.
fn local_number(phone: Str) -> List<u8>? {
  digits = phone.bytes.filter(byte => byte.is_digit())
  if digits.size < local_number_size { return none }
  digits[digits.size - local_number_size..]
}
