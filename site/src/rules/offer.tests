import ./district { windows_in }
import ./helpers { Entry, Piece, plan_from, plan_in_pieces, schedule_of }
import ./period { Day }

fn are_linked(links: Links, one: Size, other: Size) -> Bool {
  own = links.members[other].own
  links.members[one].linked.any(word => word.at == own.at and (word.bits & own.bits) != 0)
}

test "windows are linked just when they're open together and can_pair allows, and then weigh enough" (
  entries: [Entry; 12],
  pieces: [Piece; 16],
  day: Day,
) {
  schedule = schedule_of(each(plan_from(entries), plan_in_pieces(pieces)))
  windows = windows_in(schedule.workday(day).rosters)
  links = links_among(windows)
  for at, one in windows {
    for earlier, other in windows[..at] {
      is_allowed = max(one.stretch.start, other.stretch.start)
          < min(one.stretch.end, other.stretch.end)
        and one.runs.any(first => other.runs.any(second => can_pair(first, second)))
      expect are_linked(links, at, earlier) == is_allowed
      expect are_linked(links, earlier, at) == is_allowed
      expect not is_allowed or weight_of(one.value) + weight_of(other.value) >= full_weight
    }
  }
}
