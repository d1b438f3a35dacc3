// One straight piece of a cost curve. Finishing at `from` costs `cost`, and each unit sooner, down
// to `to`, costs `price` more.
pub data Step { from: Int, to: Int, cost: Int, price: Int }

internal fn Step.cost_at(self, finish: Int) -> Int { @cost + @price * (@from - finish) }
