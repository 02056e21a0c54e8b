// The plan that's open, which is saved in the browser, and all that follows from it.
import storage
import ./rules/budget { Budget }
import ./rules/example { example_plan }
import ./rules/run { runs_of }
import ./rules/schedule { Schedule }

live store = storage.slot("plan", example_plan())

pub live plan = @store.value
pub live schedule = Schedule(runs_of(@plan))
pub live budget = Budget(@schedule, @plan.assumptions)
