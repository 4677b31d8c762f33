fn dialed(phone: Str) -> Text { call_link(phone).map(link => "{link}") else "" }

test dialed {
  "555010"              => ""
  "5550101"             => "tel:5550101"
  "123456789012345"     => "tel:123456789012345"
  "1234567890123456"    => ""
  " +1 (212) 555.0101 " => "tel:+12125550101"
  "++1 212 555 0101"    => ""
  "(+1) 212 555 0101"   => ""
  "555+0101"            => ""
}
