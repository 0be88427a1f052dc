// Lengths and areas as people read and type them. Nothing is rounded on the way in or out.
import unicode

// A whole number of small units as a decimal, with two places or as many more as it takes.
fn decimal(units: Int, places: Int) -> Text {
  unit = 10.pow(places)
  var fraction = (units.abs() % unit).zero_pad(places)
  while fraction.size > 2 and fraction.ends_with("0") { fraction.truncate(fraction.size - 1) }
  sign = if units < 0 { "−" } else { "" }
  "{sign}{(units.abs() / unit).with_commas()}.{fraction}"
}

// A no-break space keeps each unit on the same line as its number.
pub fn bare_metres(cm: Int) -> Text { decimal(cm, 2) }
pub fn metres(cm: Int) -> Text { "{decimal(cm, 2)}\u{a0}m" }
pub fn metres_from_mm(mm: Int) -> Text { "{decimal(mm, 3)}\u{a0}m" }
pub fn square_metres(square_cm: Int) -> Text { "{decimal(square_cm, 4)}\u{a0}m²" }
pub fn size(width: Int, depth: Int) -> Text { "{bare_metres(width)} × {metres(depth)}" }

// Reads "3", "3.5", ".5", "3,50" or "3.5 m" as centimetres. A third decimal place is refused, which
// also keeps "1,000" from being taken for one metre.
pub fn read_metres(typed: Str) -> Int? {
  number = unicode.trim(unicode.trim(typed).strip_suffix("m") else typed).replace(",", ".")
  (whole, after_point) = number.cut('.')
  fraction = after_point else ""
  if fraction.size > 2 or whole.size + fraction.size == 0 { return none }
  "{whole}{fraction.pad_end(2, fill: '0')}".parse_digits(10)
}
