// A named list of changes, each of which applies to the result of those above it.
import ./change { Change }
import ./route { name_key }

pub data Scenario { name: Text, changes: List<Change> = [] }

pub fn Scenario.is_blank(self) -> Bool { name_key(@name) == "" }

// True if it chooses no route but these.
pub fn Scenario.keeps_to(self, routes: Set<Text>) -> Bool {
  @changes.all(change => change.routes.map(names => names.all(name => routes.has(name))) else true)
}

// The route has a new name, or none if it has been removed.
pub fn Scenario.following(self, route: Str, new_name: Text?) -> Scenario {
  Scenario { ..self, changes: @changes.map(change => follow(change, route, new_name)) }
}

fn follow(change: Change, route: Str, new_name: Text?) -> Change {
  names = change.routes else return change
  Change { ..change, routes: names.filter_map(name => if name == route { new_name } else { name }) }
}
