// The solver minimizes weight, which counts money first and the time that's bought second. With
// money alone, it would hurry a free task even where that doesn't bring the finish any sooner.

// The weight of one unit of money. A unit of time weighs 1, and a project's durations add up to
// less than this, so no amount of time outweighs a difference in cost.
pub const money_weight: i128 = 1 << 63

// The weight of a unit of time that's bought at this price.
pub fn weight_of(price: Int) -> i128 { money_weight * price + 1 }

// The money in the weight of a cut. The rest, which may be negative, is the number of tasks that it
// hurries less the number that it relaxes. It's none if the money doesn't fit in an Int.
pub fn price_in(weight: i128) -> Int? {
  Int.of((try weight.checked_add(money_weight / 2)) / money_weight)
}
