import ./helpers { read_out }
import ./page_helpers { unbroken }

test "an amount has just the places that it needs to be exact" {
  expect [metres(5), metres(1200), metres(-30)] == ["0.05 m", "12.00 m", "−0.30 m"].map(unbroken)
  expect [metres_from_mm(3400), metres_from_mm(8)] == ["3.40 m", "0.008 m"].map(unbroken)
  expect square_metres(1) == unbroken("0.0001 m²")
    and square_metres(35_001_230) == unbroken("3,500.123 m²")
}

test "no amount is rounded, however small or large" {
  for amount in List.filled_by(12_000, index => index - 1100) + [99_999, 100_001, 100_000_000] {
    expect read_out(metres(amount)) == ("# m", [amount * 100])
    expect read_out(metres_from_mm(amount)) == ("# m", [amount * 10])
    expect read_out(square_metres(amount)) == ("# m²", [amount])
  }
}

test "metres may be typed in the usual ways" {
  for typed in ["3.5", "3.50", "3,5", " 3.5 m ", "3.5m"] { expect read_metres(typed) == some(350) }
  expect read_metres("3") == some(300) and read_metres("3.") == some(300)
  expect read_metres(".05") == some(5)
}

test "anything else is refused" {
  for typed in ["", ".", "m", "-1", "1,000", "3.555", "1.2.", "35 cm", "1e3", "9".repeat(30)] {
    expect read_metres(typed) is none
  }
}

test "what a field shows reads back the same" (cm: u16) {
  expect read_metres(bare_metres(cm)) == some(Int(cm))
}

test "a length that's copied from the page, with its unit, reads back the same" (cm: u16) {
  expect read_metres(metres(cm)) == some(Int(cm))
}
