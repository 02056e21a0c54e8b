// A budget's four totals, and how they're written.
import ./rules/budget { Budget, Difference }
import ./wording

// `label` heads a column, `in_answer` is for What if?, and `on_sign` is for the top of the page.
pub table Figure | label: Str    | in_answer: Str      | on_sign: Str {
  buses          | "Buses"       | "Buses at the peak" | "Buses at the peak"
  paid_hours     | "Paid hours"  | "Paid driver hours" | "Paid driver hours a year"
  kilometers     | "Kilometers"  | "Kilometers"        | "Kilometers a year"
  yearly_cost    | "Yearly cost" | "Yearly cost"       | "Yearly cost, in pesos"
}

pub fn Figure.of(self, budget: Budget) -> Int {
  match self {
    :buses => budget.fleet
    :paid_hours => budget.paid_hours
    :kilometers => budget.kilometers
    :yearly_cost => budget.total
  }
}

pub fn Figure.of_difference(self, adds: Difference) -> Int {
  match self {
    :buses => adds.fleet
    :paid_hours => adds.paid_hours
    :kilometers => adds.kilometers
    :yearly_cost => adds.total
  }
}

pub fn Figure.total(self, budget: Budget) -> Text { @in_full(@of(budget)) }

pub fn Figure.added(self, adds: Difference) -> Text {
  wording.signed(@of_difference(adds), size => @in_full(size))
}

fn Figure.in_full(self, amount: Int) -> Text {
  if self is :yearly_cost { wording.pesos(amount) } else { wording.number(amount) }
}

// A large cost is in millions.
pub fn Figure.in_brief(self, amount: Int) -> Text {
  if self is :yearly_cost { wording.round_pesos(amount) } else { wording.number(amount) }
}
