// A route, and the lines that say when it runs.
import json { Json }
import text_search
import unicode
import ./line { Gap, Line }

pub const color_count = 8

pub type Tenths = Decimal(1)
pub type Distance = Tenths where 0.1 <= it <= 999.9, "Give kilometers from 0.1 to 999.9."
pub type Color = Int where 1 <= it <= color_count

// `distance` is the kilometers there and back.
pub data Route { name: Text, from: Text, to: Text, distance: Distance, color: Color = 1 }

pub fn Route.terminals(self) -> Text { "{@from} – {@to}" }

// A lone accent is as blank as a space, since neither counts when names are compared.
pub fn Route.has_a_blank(self) -> Bool {
  claim result == [@name, @from, @to].any(name => name_key(name) == "")

  name_key(@name) == "" or name_key(@from) == "" or name_key(@to) == ""
}

// Planners who type "Zócalo" and "zocalo " mean the same place, so names are compared by this.
// But ñ is a letter of its own, and "Cañada" isn't "Canadá".
pub fn name_key(name: Str) -> Text {
  visible = unicode.split_where(name, unicode.is_default_ignorable).join("")
  parts = unicode.nfc(visible).replace("Ñ", "ñ").split_text("ñ").list().map(text_search.fold)
  unicode.trim(parts.join("ñ")).words().list().join(" ")
}

// `other` is the line that's in the way.
pub data Overlap { other: Line }

// A route has only one frequency at any moment, so no service is paid for twice.
pub type Timetable { pub readonly lines: List<Line> }
  // allow(slow-guard): A route has a few lines for each kind of day.
  claim every later in 0..@lines.size {
    every earlier in 0..later { not @lines[earlier].period.overlaps(@lines[later].period) }
  }

pub Timetable is Json

pub fn Timetable.new() -> Timetable { Timetable { lines: [] } }

pub fn Timetable.of(take lines: List<Line>) -> Timetable {
  proved require are_apart(lines)
  claim result.lines == lines

  Timetable { lines }
}

pub spec fn are_apart(lines: [Line]) -> Bool {
  every later in 0..lines.size {
    every earlier in 0..later { not lines[earlier].period.overlaps(lines[later].period) }
  }
}

pub fn Timetable.add(edit self, line: Line) {
  claim fails == any other in old @lines { other.period.overlaps(line.period) }
  claim @lines == if succeeds { old @lines + [line] } else { old @lines }

  for other in @lines {
    if other.period.overlaps(line.period) { fail Overlap { other } }
  }

  @lines.push(line)
}

// Returns false if there's no such line.
pub fn Timetable.remove(edit self, line: Line) -> Bool {
  claim result == (old @lines).has(line)
  claim every other: Line {
    @lines.has(other) == (other != line and (old @lines).has(other))
  }

  position = @lines.find(line) else return false
  _ = @lines.remove(position)
  true
}

// Returns false if there's no such line.
pub fn Timetable.set_gap(edit self, line: Line, gap: Gap) -> Bool {
  claim result == (old @lines).has(line)
  claim @lines.size == old @lines.size
  claim every at in 0..@lines.size {
    @lines[at] == if (old @lines)[at] == line { Line { ..line, gap } } else { (old @lines)[at] }
  }

  position = @lines.find(line) else return false
  @lines[position].gap = gap
  true
}
