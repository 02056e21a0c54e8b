// A named list of changes, each of which applies to the result of those above it.
import ./change { Change }
import ./route { name_key }

pub data Scenario { name: Text, changes: List<Change> = [] }

pub fn Scenario.is_blank(self) -> Bool { name_key(@name) == "" }

// True if some change chooses the route by name.
pub spec fn Scenario.chooses(self, route: Str) -> Bool {
  @changes.any(change => change.routes is some(names) and names.has(route))
}

// True if it chooses no route but these.
pub fn Scenario.keeps_to(self, routes: Set<Text>) -> Bool {
  claim result == every name: Text { routes.has(name) or not @chooses(name) }

  @changes.all(change => change.routes.map(names => names.all(name => routes.has(name))) else true)
}

// The route has a new name, or none if it has been removed.
pub fn Scenario.following(self, route: Str, new_name: Text?) -> Scenario {
  claim result.follows(self, route, new_name)

  Scenario { ..self, changes: @changes.map(change => follow(change, route, new_name)) }
}

pub spec fn Scenario.follows(self, earlier: Scenario, route: Str, new_name: Text?) -> Bool {
  @name == earlier.name
    and @changes.size == earlier.changes.size
    and every at, change in @changes { is_followed(earlier.changes[at], change, route, new_name) }
}

// Only its routes differ, and a choice of some never becomes one of all.
spec fn is_followed(before: Change, after: Change, route: Str, new_name: Text?) -> Bool {
  after.day == before.day
    and after.hours == before.hours
    and after.action == before.action
    and match (before.routes, after.routes) {
      (some(was), some(now)) => every name: Text {
        now.has(name)
          == ((name != route and was.has(name)) or (new_name == name and was.has(route)))
      }
      (none, none) => true
      else => false
    }
}

fn follow(change: Change, route: Str, new_name: Text?) -> Change {
  claim is_followed(change, result, route, new_name)

  names = change.routes else return change
  Change { ..change, routes: names.filter_map(name => if name == route { new_name } else { name }) }
}
