// Gives the same streams to the chain and to its plain version, which must never differ.
import filterorder { Chain, Options, Percent, Prerequisite, Verdict }
import random
import ../plain { PlainChain }
import ./habits { Habit, random_habits, random_verdicts }

data Broken {}

// What each test would say about the item, and which test would fail on it instead, if any.
data Item { verdicts: List<Verdict>, breaks: Size? }

fn Item.run(self, test: Size, edit ran: List<Size>) -> Verdict {
  ran.push(test)
  if @breaks == test { fail Broken {} }
  @verdicts[test]
}

type Pair { tuned: Chain<Size>, plain: PlainChain }

// The tests are listed in a random order, and each may need a few with lower numbers.
fn Pair.new(edit rng: random.Rng, test_count: Size, options: Options) -> Pair {
  most_needs = rng.below(4)
  needs = List.filled_by(test_count, test => {
    List.filled_by(
      if test == 0 { 0 } else { rng.between(0, most_needs) },
      _ => Size(rng.below(test)),
    )
  })

  var tests = List.filled_by(test_count, test => Size(test))
  rng.shuffle(edit tests)
  rules = tests.flat_map(then => needs[then].map(first => Prerequisite<Size> { first, then }))
  tuned = Chain.new(tests, rules, options)
  plain = PlainChain.new(tuned.order(), needs, options)
  Pair { tuned, plain }
}

fn Pair.compare(edit self, item: Item, is_forced: Bool) {
  var tuned_ran = List<Size>(), plain_ran = List<Size>()
  tuned: Bool? = {
    if is_forced {
      @tuned.sample(test => item.run(test, edit tuned_ran))
    } else {
      @tuned.passes(test => item.run(test, edit tuned_ran))
    }
  } catch _ {
    none
  }

  plain: Bool? = {
    if is_forced {
      @plain.sample(test => item.run(test, edit plain_ran))
    } else {
      @plain.passes(test => item.run(test, edit plain_ran))
    }
  } catch _ {
    none
  }

  expect tuned == plain and tuned_ran == plain_ran
  @compare_state()
}

fn Pair.compare_offer(edit self, list: [Size]) {
  faults = @plain.faults_in(list)
  changed = @tuned.offer_order(list) catch error {
    expect faults.has(error)
    @compare_state()
    return
  }

  expect faults.is_empty() and changed == @plain.offer_order(list)
  @compare_state()
}

fn Pair.compare_state(self) {
  expect @tuned.order() == @plain.order and @tuned.figures() == @plain.figures()
  expect @tuned.sample_count == @plain.sample_count and @tuned.switch_count == @plain.switch_count
}

// Small costs make ties, and the others are at the edges of a byte, a word and an Int.
const cost_limits = [0, 1, 3, 40, 40, 127, 128, 255, 256, 32_768, 1 << 32, Int.max_value() - 1]

fn random_cost_limit(edit rng: random.Rng) -> Int { rng.choice(cost_limits) else 0 }

fn Item.new(edit rng: random.Rng, habits: [Habit]) -> Item {
  verdicts = random_verdicts(edit rng, habits)
  Item { verdicts, breaks: Size.of(rng.below(20 * habits.size + 1)) }
}

fn compare_stream(edit rng: random.Rng, test_count: Size, item_count: Int, options: Options) {
  var pair = Pair.new(edit rng, test_count, options), habits = List<Habit>()
  for at in 0..item_count {
    if at % (item_count / 4) == 0 {
      habits = random_habits(edit rng, test_count, random_cost_limit(edit rng))
    }

    pair.compare(Item.new(edit rng, habits), is_forced: rng.chance(0.1))
  }
}

test "short chains with any options" (seed: Int) {
  var rng = random.new(seed)
  options = Options {
    sample_one_in: rng.between(1, 3),
    window_size: rng.between(1, 70),
    review_every: rng.between(1, 9),
    min_saving_percent: rng.choice([0, 0, 5, 20, 100]) else 0,
    seed,
  }

  compare_stream(edit rng, rng.below(9), 120, options)
}

test "short chains with a quick start, a budget or both" (seed: Int) {
  var rng = random.new(seed)
  options = Options {
    sample_one_in: rng.between(1, 8),
    window_size: rng.between(1, 30),
    review_every: rng.between(1, 12),
    seed,
    quick_start: if rng.chance(0.3) { 0 } else { rng.below(40) },
    budget_percent: if rng.chance(0.3) { none } else { Percent(rng.between(0, 100)) },
  }

  compare_stream(edit rng, rng.below(9), 120, options)
}

// The order with up to two tests moved, and sometimes with a name added or taken out.
fn random_offer(edit rng: random.Rng, order: [Size]) -> List<Size> {
  var list = copy order
  for _ in 0..rng.below(min(list.size + 1, 3)) {
    moved = list.remove(rng.below(list.size))
    list.insert(rng.between(0, list.size), moved)
  }

  if not list.is_empty() and rng.chance(0.15) { _ = list.remove(rng.below(list.size)) }
  if rng.chance(0.15) {
    list.insert(rng.between(0, list.size), Size(rng.below(order.size + 2)))
  }

  list
}

test "short chains that are offered orders between their items" (seed: Int) {
  var rng = random.new(seed)
  options = Options {
    sample_one_in: rng.between(1, 8),
    window_size: rng.between(1, 30),
    review_every: rng.between(1, 20),
    min_saving_percent: rng.choice([0, 0, 5, 20, 100]) else 0,
    seed,
    quick_start: if rng.chance(0.5) { 0 } else { rng.below(40) },
    budget_percent: if rng.chance(0.5) { none } else { Percent(rng.between(0, 100)) },
  }

  test_count = rng.below(9)
  var pair = Pair.new(edit rng, test_count, options), habits = List<Habit>()
  for at in 0..120 {
    if at % 30 == 0 {
      habits = random_habits(edit rng, test_count, random_cost_limit(edit rng))
    }

    while rng.chance(0.5) { pair.compare_offer(random_offer(edit rng, pair.plain.order)) }
    pair.compare(Item.new(edit rng, habits), is_forced: rng.chance(0.1))
  }
}

test "a long chain with a window of the usual size" {
  set_time_limit(120s)
  var rng = random.new(each(0..4))
  compare_stream(edit rng, 70, 600, Options { sample_one_in: 1, min_saving_percent: 1 })
}

test "the default options" {
  set_time_limit(120s)
  var rng = random.new(5)
  compare_stream(edit rng, 12, 20_000, Options {})
}

test "a budget and a quick start at the ends of their ranges" {
  set_time_limit(120s)
  options = Options {
    sample_one_in: each(1, 4, Int.max_value()),
    review_every: each(1, Int.max_value()),
    quick_start: each(0, 1, Int.max_value()),
    budget_percent: each(none, 0, 100),
  }

  var rng = random.new(options.quick_start)
  compare_stream(edit rng, each(0, 1, 5), 80, options)
}

// No proof says that a stream never panics, and a caller may pass the largest of each option.
test "options at the ends of their ranges" {
  set_time_limit(120s)
  largest = Int.max_value()
  options = Options {
    sample_one_in: each(1, 1 << 62, largest),
    window_size: each(1, largest),
    review_every: each(1, largest),
    min_saving_percent: each(0, 100),
    seed: each(Int.min_value(), largest),
  }

  var rng = random.new(options.seed)
  compare_stream(edit rng, each(0, 1, 5), 80, options)
}
