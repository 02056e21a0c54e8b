// The plan that's open, which is saved in the browser, and all that follows from it.
import storage
import extra/undo { History }
import widgets/toasts
import ./rules/assumptions { Assumptions }
import ./rules/budget { Budget, Difference }
import ./rules/example { example_plan }
import ./rules/ledger { shares_of }
import ./rules/line { Gap, Line }
import ./rules/plan { Plan, Refusal }
import ./rules/proposal { Proposal }
import ./rules/route { Route }
import ./rules/route_ids { RouteIds }
import ./rules/run { Run, runs_of }
import ./rules/saved { read_plan }
import ./rules/scenario { Scenario }
import ./rules/schedule { Schedule }

live store =
  storage.slot("plan", example_plan(), from_text: read_plan, on.outside_change: forget_history())

// At its next save, the slot above moves any text that it couldn't read to this key.
live put_aside = storage.slot("plan.unread", "", from_text: read_as_is, to_text: write_as_is)

fn read_as_is(text: Str) -> Text? { text }

fn write_as_is(text: Text) -> Text { text }

// Undo and Redo take a route's id back and forth with its name.
data Version { plan: Plan, route_ids: RouteIds }

pub var route_ids = RouteIds()
var history = History<Version>.new(max_steps: 200)
var budget_before: Budget? = none

// Counts the history's moves, since an equal plan may have another step behind it.
var moves = 0

pub live plan = @store.value
pub live title: Text = if @plan.title == "" { "Bus service" } else { @plan.title }
pub live route_names: List<Text> = @plan.services.map(service => service.route.name)
pub live is_unreadable = @store.is_unreadable
pub live has_put_aside = @put_aside.value != ""
pub live schedule = Schedule(runs_of(@plan))
pub live budget = Budget(@schedule, @plan.assumptions)
pub live shares = shares_of(@schedule, @budget, @plan.assumptions)

// What the latest change did to the totals.
pub live last_difference: Difference = @budget.minus(@budget_before else @budget)

pub live can_undo = @history.can_undo()
pub live can_redo = @history.can_redo()

pub fn unread_text() -> Text? {
  if @is_unreadable { Storage.get(:local, "plan") } else { @put_aside.found }
}

pub fn discard_put_aside() { @put_aside.set("") }

// Edits the plan, as one step that can be undone.
fn update<E>(make_edit: pure fn(edit Plan) fails E) fails E {
  before = @store.change(plan => {
    untouched = copy plan
    make_edit(edit plan)
    untouched
  })

  if before == @plan { return }
  @budget_before = Budget.of_plan(before)
  @history.record(Version { plan: before, route_ids: @route_ids })
  @moves += 1
}

pub fn undo() {
  var version = Version { plan: @plan, route_ids: @route_ids }
  if @history.undo(edit version) { return_to(version) }
}

pub fn redo() {
  var version = Version { plan: @plan, route_ids: @route_ids }
  if @history.redo(edit version) { return_to(version) }
}

fn return_to(version: Version) {
  @budget_before = @budget
  @store.set(version.plan)
  @route_ids = version.route_ids
  @moves += 1
}

// Once another tab has changed the plan, Undo here would erase its work.
fn forget_history() {
  @history.clear()
  @moves += 1
  @budget_before = none
}

pub fn start_with(other: Plan) {
  update(plan => plan = copy other)
  @budget_before = none
}

pub fn set_title(title: Str) { update(plan => plan.title = title) }

pub fn assume(make_edit: pure fn(edit Assumptions)) {
  update(plan => make_edit(edit plan.assumptions))
}

pub fn set_gap(run: Run, gap: Gap) { update(plan => plan.set_gap(run.route.name, run.line, gap)) }

pub fn put_lines(route: Str, lines: [Line], replaced: Line?) {
  update(plan => plan.put_lines(route, lines, replaced: replaced))
}

pub fn remove_line(run: Run) { update(plan => plan.remove_line(run.route.name, run.line)) }

pub fn put_route(route: Route, replaced: Route?) {
  update(plan => match replaced {
    some(earlier) => plan.change_route(earlier, route)
    none => plan.add_route(route)
  })

  if replaced is some(earlier) { @route_ids.rename(earlier.name, route.name) }
}

pub fn remove_route(name: Str) { update(plan => plan.remove_route(name)) }

pub fn put_scenario(scenario: Scenario, replaced: Scenario?) {
  update(plan => plan.put_scenario(scenario, replaced: replaced))
}

pub fn remove_scenario(scenario: Scenario) { update(plan => plan.remove_scenario(scenario)) }

// A row of No extra bus is the one thing that isn't adopted through `adopt_as_shown`. It names the
// lines that it replaces, so it's refused if another tab has changed one of those, and can't
// overwrite that tab's work. A change to anything else lets it through, at a price that may be out
// of date. README.md has that among its limits.
pub fn adopt_row(proposal: Proposal, name: Str) {
  update(plan => proposal.adopt(edit plan))
  announce("Adopted {name}.")
}

// A price is for the plan on the screen, so nothing is adopted if another tab has just changed it.
pub fn adopt_as_shown<E>(name: Str, make_edit: pure fn(edit Plan) fails E) {
  shown = copy @plan
  update(plan => if plan == shown { make_edit(edit plan) } else { fail Refusal.gone }) catch _ {
    toasts.show("The plan has just changed. Check the new price, and try again.", kind: :error)
    return
  }

  announce("Adopted {name}.")
}

// Says what has just been done, in a toast whose button takes back that change and no other.
pub action announce(news: Text) {
  restart if running

  announced = @moves
  if not await toasts.show_with_button(news, "Undo that") { return }
  if @moves == announced {
    undo()
  } else {
    toasts.show("The plan has changed since then. Undo, at the top, goes back a step at a time.")
  }
}
