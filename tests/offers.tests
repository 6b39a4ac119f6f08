// Handing a running chain an order, from outside.
import filterorder { Chain, Figures, Options, OrderError, Percent, Prerequisite, Verdict }

fn verdict_on(item: Int, name: Str) -> Verdict {
  is_rejected = match name {
    "wide" => item is 1..=3 | 6..=8 | 11
    "left" => item is 1..=5
    "right" => item is 6..=10
    else => panic("{name} isn't a test")
  }

  Verdict { passed: not is_rejected, cost: 10 }
}

// Items 1 to 10 cost 160 in the first of these orders, and 150 in the second.
const listed: List<Text> = ["wide", "left", "right"]
const better: List<Text> = ["left", "right", "wide"]

const on_request = Options { sample_one_in: 1_000_000 }  // No item here is drawn.
const left_first = Prerequisite<Text> { first: "left", then: "right" }

fn sample_ten(edit chain: Chain<Text>) {
  for item in 1..=10 { _ = chain.sample(name => verdict_on(item, name)) }
}

fn trained(options: Options = on_request, rules: [Prerequisite<Text>] = []) -> Chain<Text> {
  var chain = Chain.new(listed, rules, options)
  sample_ten(edit chain)
  expect chain.order() == listed
  chain
}

// Puts one item through the chain, and returns the answer with the tests that it met.
fn try_item(edit chain: Chain<Text>, item: Int) -> (Bool, List<Text>) {
  var met = List<Text>()
  passed = chain.passes(name => {
    met.push(name)
    verdict_on(item, name)
  })

  (passed, met)
}

test "the next item meets the tests in the order that was handed over" {
  var chain = trained()
  expect chain.offer_order(better)
  expect chain.order() == better and chain.tests == listed
  expect chain.sample_count == 10 and chain.switch_count == 1
  (passed, met) = try_item(edit chain, 6)
  expect not passed and met == ["left", "right"] and chain.sample_count == 10
}

test "handing over the current order changes nothing" {
  var chain = trained(Options { ..on_request, min_saving_percent: each(5, 0) })
  expect chain.offer_order(better)
  expect not chain.offer_order(better)
  expect chain.order() == better and chain.switch_count == 1
}

test "a list has to have each test once, and nothing else" {
  var chain = trained()
  expect chain.offer_order(["left", "right"]) fails :missing("wide")
  expect chain.offer_order(["left", "left", "right", "wide"]) fails :duplicate("left")
  expect chain.offer_order(["left", "right", "narrow", "wide"]) fails :unknown("narrow")
  expect chain.offer_order([]) fails :missing(_)
  expect chain.order() == listed and chain.switch_count == 0
}

test "a list has to keep the prerequisites" {
  var chain = trained(rules: [left_first])
  expect chain.offer_order(["right", "left", "wide"]) fails :out_of_order(Prerequisite {
    first: "left",
    then: "right",
  })

  expect chain.offer_order(better)
  expect chain.order() == better and chain.switch_count == 1
}

test "a prerequisite that isn't in the list is left out, and not out of order" {
  var chain = trained(rules: [left_first])
  expect chain.offer_order(["right", "wide"]) fails :missing("left")
}

test "an offer leaves the figures as they are" {
  var chain = trained(Options { ..on_request, budget_percent: 50 })
  figures = Figures { items: 10, work: 160, overhead: 140, held_back: 0 }
  expect chain.figures() == figures
  expect chain.offer_order(better)
  expect chain.figures() == figures
}

test "reviews come when they would have, and may replace the order" {
  var chain = trained(Options { ..on_request, review_every: 20 })
  expect chain.offer_order(better)
  sample_ten(edit chain)
  expect chain.order() == better
  for _ in 0..19 { _ = chain.sample(name => verdict_on(11, name)) }
  expect chain.order() == better
  _ = chain.sample(name => verdict_on(11, name))
  expect chain.order() == listed and chain.sample_count == 40 and chain.switch_count == 2
}

test "a review keeps an offered order among tests that tie" {
  options = Options { ..on_request, window_size: 1, review_every: 2 }
  var chain = Chain<Text>.new(["a", "b", "c", "d"], [], options)
  _ = chain.sample(name => Verdict { passed: name != "c", cost: 10 })
  expect chain.offer_order(["c", "b", "a", "d"])
  _ = chain.sample(name => Verdict { passed: name != "d", cost: 10 })
  expect chain.order() == ["d", "c", "b", "a"] and chain.switch_count == 2
}

test "the same items are sampled after an offer, with or without a quick start under way" {
  options = Options { sample_one_in: 4, seed: 7, quick_start: each(0, 15) }
  var handed = trained(options), untouched = trained(options)
  expect handed.offer_order(better)
  for _ in 0..100 {
    for item in 1..=10 {
      expect not try_item(edit handed, item).0 and not try_item(edit untouched, item).0
      expect handed.sample_count == untouched.sample_count
    }
  }

  expect 200 < handed.sample_count < 320
}

test "an order that costs the same or more on the window isn't taken" {
  var chain = trained(Options { ..on_request, min_saving_percent: 0 })
  expect not chain.offer_order(each(["wide", "right", "left"], ["left", "wide", "right"]))
  expect chain.order() == listed and chain.switch_count == 0
}

test "an order has to save as much as was asked for, and exactly that is enough" {
  // With these, the window costs 200 as listed, and 190 in the better order.
  percent: Percent = each(5, 6)
  var chain = trained(Options { ..on_request, min_saving_percent: percent })
  for item in [1, 1, 1, 1] { _ = chain.sample(name => verdict_on(item, name)) }
  expect chain.offer_order(better) == (percent == 5)
  expect chain.order() == if percent == 5 { better } else { listed }
}

test "a chain with no samples takes no order, but still refuses a bad list" {
  var chain = Chain.new(listed, [], Options { ..on_request, min_saving_percent: 0 })
  expect not chain.offer_order(better)
  expect chain.offer_order(["left", "right"]) fails :missing("wide")
  expect chain.order() == listed and chain.switch_count == 0
}

test "a chain with no tests accepts just the empty list" {
  var chain = Chain<Text>.new([])
  expect not chain.offer_order([])
  expect chain.offer_order(["left"]) fails :unknown("left")
}

fn message(error: OrderError<Text>) -> Text { "{error}" }

test message {
  :unknown("narrow")        => "the order names narrow, which isn't one of the tests"
  :duplicate("left")        => "the order repeats left"
  :missing("wide")          => "the order leaves out wide"
  :out_of_order(left_first) => "the order puts right before its prerequisite left"
}
