// I and O are left out, as on engineering drawings, since beside a count they read as 1 and 0.
const alphabet = "ABCDEFGHJKLMNPQRSTUVWXYZ"

// Reads a letter back: A is line 1, Z is 24 and AA is 25. So two lines can't share one.
pub spec fn line_number(spelled: [u8]) -> Int {
  last = spelled.last() else return 0
  skipped = Int(last > 'I') + Int(last > 'O')
  24 * line_number(spelled[..spelled.size - 1]) + Int(last) - Int('A') + 1 - skipped
}

// The letter for this line of the inventory. After Z come AA, AB and so on.
pub fn letter(position: Size) -> Text {
  claim every byte in result.bytes { 'A' <= byte <= 'Z' and byte != 'I' and byte != 'O' }
  claim line_number(result.bytes) == position + 1

  at = position % alphabet.size
  last = alphabet[at..at + 1]
  if position < alphabet.size { last } else { letter(position / alphabet.size - 1) + last }
}

expect [0, 7, 8, 13, 23].map(at => letter(at)) == ["A", "H", "J", "P", "Z"]
expect [24, 25, 48, 599, 600].map(at => letter(at)) == ["AA", "AB", "BA", "ZZ", "AAA"]

test "no two parts share a letter" {
  expect Set.of(List.filled_by(2000, at => letter(at))).size == 2000
}
