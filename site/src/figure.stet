// The four totals by which scenarios are compared.
import ./rules/budget { Budget, Difference }
import ./wording

pub table Figure | label: Str {
  buses          | "Buses"
  paid_hours     | "Paid hours"
  kilometers     | "Kilometers"
  yearly_cost    | "Yearly cost"
}

pub fn Figure.of(self, budget: Budget) -> Int {
  [budget.fleet, budget.paid_hours, budget.kilometers, budget.total][Int(self)]
}

pub fn Figure.total(self, budget: Budget) -> Text { @write(@of(budget)) }

pub fn Figure.added(self, adds: Difference) -> Text {
  amount = [adds.fleet, adds.paid_hours, adds.kilometers, adds.total][Int(self)]
  wording.signed(amount, size => @write(size))
}

fn Figure.write(self, amount: Int) -> Text {
  if self is :yearly_cost { wording.pesos(amount) } else { wording.number(amount) }
}
