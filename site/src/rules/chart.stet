// The shapes in the chart of a day's buses.
import ./circuit { Circuit }
import ./period { Minute }
import ./schedule { Span }

// A circuit's buses from `start` to `end`, on top of `below` others.
pub data Block { circuit: Circuit, start: Minute, end: Minute, below: Int }

// Stacks each span's circuits. One that carries on at the same height stays a single block.
pub fn blocks_of(spans: [Span]) -> List<Block> {
  var blocks = List<Block>()
  for span in spans {
    (start, end) = (span.period.start, span.period.end)
    var below = 0
    for circuit in span.circuits {
      match blocks.find_last_where(
        block => block.end == start and block.below == below and block.circuit == circuit
      ) {
        some(position) => blocks[position].end = end
        none => blocks.push(Block { circuit, start, end, below })
      }

      below += circuit.buses
    }
  }

  blocks
}

// Up to six round numbers from 0 to `top`, for an axis.
pub fn ticks_up_to(top: Int) -> List<Int> {
  var power = 1
  loop {
    for multiple in [1, 2, 5] {
      step = multiple * power
      if top / step <= 5 { return List.filled_by(top / step + 1, index => index * step) }
    }

    power *= 10
  }
}

expect ticks_up_to(0) == [0]
expect ticks_up_to(26) == [0, 5, 10, 15, 20, 25]
expect ticks_up_to(340) == [0, 100, 200, 300]

pub fn percent(part: Int, whole: Int) -> F64 { F64(part) * 100.0 / F64(whole) }
