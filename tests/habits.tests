// Draws made-up tests, and what they'd say about an item.
import filterorder { Cost, Verdict }
import random

// Tests that watch the same one of the item's three traits tend to reject the same items.
pub data Habit { watches: Int, limit: F64, miss_rate: F64, least_cost: Cost, most_cost: Cost }

// Either the tests reject every item whose trait is under their limit, or they miss some. A test's
// cost is fixed, or varies in a low range, or varies up to `cost_limit`.
pub fn random_habits(edit rng: random.Rng, test_count: Size, cost_limit: Cost) -> List<Habit> {
  strictness = rng.float()
  miss_rate = if rng.chance(0.5) { 0.0 } else { 0.3 }
  List.filled_by(test_count, _ => {
    small = rng.between(0, min(cost_limit, 40))
    (least_cost, most_cost) = [(small, small), (0, small), (small, cost_limit)][rng.below(3)]
    Habit {
      watches: rng.below(3),
      limit: rng.float() * strictness,
      miss_rate,
      least_cost,
      most_cost,
    }
  })
}

// What each test would say about one item, including tests that the chain may not run.
pub fn random_verdicts(edit rng: random.Rng, habits: [Habit]) -> List<Verdict> {
  traits = [rng.float(), rng.float(), rng.float()]
  habits.map(habit => Verdict {
    passed: traits[habit.watches] >= habit.limit or rng.chance(habit.miss_rate),
    cost: rng.between(habit.least_cost, habit.most_cost),
  })
}
