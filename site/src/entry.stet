// Reads and writes the numbers in the page's fields. One that may have a decimal place is held as a
// whole number of tenths.

// The limits are those of the rules' types, in the same units as the number.
pub table Quantity | low: Int | high: Int | has_tenths: Bool {
  level            | -500     | 500       | false
  margin           | 1        | 100       | false
  hours            | 0        | 2400      | true
  meters           | 1        | 5000      | true
  bag_side         | 15       | 100       | false
  bag_thickness    | 5        | 30        | false
  sand             | 0        | 99_990    | true
  spares           | 0        | 50        | false
  people           | 0        | 999       | false
  rate             | 1        | 300       | false
  across           | 0        | 1320      | false
}

// Returns none unless the text is a number that this quantity can have.
pub fn Quantity.read(self, typed: Str) -> Int? {
  claim if result is some(number) { @low <= number <= @high }

  tenths = try read_tenths(plain_spelling(typed))
  if not @has_tenths and tenths % 10 != 0 { return none }
  number = if @has_tenths { tenths } else { tenths / 10 }
  if @low <= number <= @high { number } else { none }
}

pub fn Quantity.write(self, number: Int) -> Text {
  if @has_tenths { write_tenths(number) } else { "{number}" }
}

// How many characters the longest of its numbers has. In tenths, that's the one below the highest.
pub fn Quantity.longest(self) -> Size {
  max(@write(@low).size, max(@write(@high - 1).size, @write(@high).size))
}

pub fn write_tenths(tenths: Int) -> Text {
  require tenths >= 0

  if tenths % 10 == 0 { "{tenths / 10}" } else { "{tenths / 10}.{tenths % 10}" }
}

pub fn write_meters(centimeters: Int) -> Text {
  require centimeters >= 0

  if centimeters % 10 == 0 { return write_tenths(centimeters / 10) }
  "{centimeters / 100}.{(centimeters % 100).zero_pad(2)}"
}

fn read_tenths(text: Str) -> Int? {
  unsigned = text.strip_prefix("-") else text
  (whole, fraction) = unsigned.cut('.')
  tenth = fraction else "0"
  if unsigned.is_empty() or tenth.size != 1 { return none }

  tenths = try "{whole}{tenth}".parse_digits(10)
  if text.starts_with("-") { -tenths } else { tenths }
}

// An Urdu or Arabic keyboard has its own digits and decimal mark, and some phones offer only a
// comma.
fn plain_spelling(typed: Str) -> Text {
  var plain = ""
  for char in typed.trim().chars {
    match char {
      '۰'..='۹' => plain.add("{Int(char) - Int('۰')}")
      '٠'..='٩' => plain.add("{Int(char) - Int('٠')}")
      ',' | '٫' => plain.push('.')
      '−' => plain.push('-')
      else => plain.push_char(char)
    }
  }

  plain
}
