import ./rules { cost_on, is_in_range }

// One straight piece of a cost curve. Finishing at `from` costs `cost`, and each unit sooner, down
// to `to`, costs `price` more.
pub data Step { from: Int, to: Int, cost: Int, price: Int }

internal fn Step.cost_at(self, finish: Int) -> Int {
  proved require is_in_range(self) and @to <= finish <= @from
  claim result == cost_on(self, finish)

  @cost + @price * (@from - finish)
}
