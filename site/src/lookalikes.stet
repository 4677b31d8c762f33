// Guesses which listings are the same business. It only suggests, and a person decides.
import ../../share/names { as_read, squeezed }

const shortest_name = 4
const local_number_size = 7

// What's compared of a listing. It's worked out once, since the queue compares every pair.
pub type Likeness {
  name_key: Text?,  // none while no name is typed
  squeezed_name: List<u8>,
  digits: List<u8>,
}

pub fn Likeness.new(name: Str, phone: Str) -> Likeness {
  Likeness {
    name_key: if not name.is_blank() { as_read(name) } else { none },
    squeezed_name: squeezed(name),
    digits: phone.bytes.filter(byte => byte.is_digit()),
  }
}

pub fn look_alike(one: Likeness, other: Likeness) -> Bool {
  (one.name_key is not none and one.name_key == other.name_key)
    or names_overlap(one.squeezed_name, other.squeezed_name)
    or has_local_number(one.digits, other.digits)
    or has_local_number(other.digits, one.digits)
}

fn names_overlap(first: [u8], second: [u8]) -> Bool {
  min(first.size, second.size) >= shortest_name
    and (first.contains(second) or second.contains(first))
}

// Whether `digits` has the end of `number`, which is the same with or without its area code.
fn has_local_number(digits: [u8], number: [u8]) -> Bool {
  number.size >= local_number_size and digits.contains(number[number.size - local_number_size..])
}
