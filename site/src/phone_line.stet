// A business's phone. It can be any short text, so only a plain number gets the call button.
import icons { Icon }

const fewest_digits = 7
const most_digits = 15

pub view PhoneLine(phone: Str) {
  if call_link(phone) is some(link) {
    <a class="button" href={link}><Icon name={icons.phone}/>{phone}</a>
  } else {
    <p class="as-typed">{phone}</p>
  }
}

fn call_link(phone: Str) -> Href? {
  unspaced = phone.replace(" ", "")
  number = (unspaced.strip_prefix("+") else unspaced).bytes
  is_plain = number.all(byte => byte is '0'..='9' | '-' | '.' | '(' | ')')
    and fewest_digits <= number.count(byte => byte.is_digit()) <= most_digits
  if is_plain { Href.tel(phone) } else { none }
}
