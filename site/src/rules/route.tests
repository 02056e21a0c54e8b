// Each row has the ways that one letter may be typed, with its accent joined on or apart.
const spellings: List<List<Text>> = [
  ["a", "A", "á", "Á", "a\u{301}"],
  ["e", "E", "é", "É", "E\u{301}"],
  ["i", "I", "í", "Í"],
  ["o", "O", "ó", "Ó"],
  ["u", "U", "ú", "Ú", "ü", "Ü", "u\u{308}"],
  ["ñ", "Ñ", "n\u{303}", "N\u{303}"],
]

fn alphabet() -> List<List<Text>> {
  var rows = copy spellings
  for letter in "bcdfghjklmnpqrstvwxyz0123456789".chars {
    rows.push(["{letter}", "{letter}".upper_ascii()])
  }

  rows
}

test "two names are alike just when they have the same Spanish letters" {
  (before, after) = each(("", "uble"), ("Pe", "a"), ("Sector ", ""), ("La ", " Peñón"))
  for at, row in alphabet() {
    for other_at, other_row in alphabet() {
      for letter in row {
        for other in other_row {
          (one, two) = ("{before}{letter}{after}", "{before}{other}{after}")
          expect (name_key(one) == name_key(two)) == (at == other_at)
        }
      }
    }
  }
}

test "a mark that can't be seen never tells two names apart" {
  mark = each("\u{ad}", "\u{200b}", "\u{200e}", "\u{202a}", "\u{2060}", "\u{feff}")
  name = each("|", "| La Peña", "La | Peña", "La Pe|ña", "La Pen|\u{303}a", "La Peña |")
  expect name_key(name.replace("|", mark)) == name_key(name.replace("|", ""))
}
