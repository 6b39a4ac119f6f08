import ./window { Selection, sample_in }

type Check = parses | has_price | in_stock

const parse_first: List<Prerequisite<Check>> = [Prerequisite { first: :parses, then: :has_price }]

test "the first order is the user's, except that a test waits for its prerequisites" {
  expect Chain.new(Check.all).order() == [:parses, :has_price, :in_stock]
  chain = Chain<Check>.new([:has_price, :in_stock, :parses], parse_first)
  expect chain.order() == [:in_stock, :parses, :has_price]
}

test "a list that no order could satisfy is refused" {
  expect Chain<Check>.new([:parses, :in_stock, :parses]) fails :duplicate(:parses)
  expect Chain<Check>.new([:parses], parse_first) fails :unknown(:has_price)
  expect Chain<Check>.new([:has_price], parse_first) fails :unknown(:parses)
  circular = parse_first + [Prerequisite { first: :has_price, then: :parses }]
  expect Chain.new(Check.all, circular) fails :cycle([:has_price, :parses])
}

test "a list is accepted exactly when some order keeps its rules, and gains no rule" {
  set = each(0..512)
  pairs = Check.all.flat_map(first => Check.all.map(then => Prerequisite { first, then }))
  rules = pairs.filter(rule => (set >> (3 * Int(rule.first) + Int(rule.then))) % 2 == 1)
  can_be_kept = ["012", "021", "102", "120", "201", "210"].any(places => {
    rules.all(rule => places[Int(rule.first)] < places[Int(rule.then)])
  })

  chain = Chain.new(Check.all, rules) catch error {
    expect error is :cycle(_) and not can_be_kept
    return
  }

  expect can_be_kept and chain.graph.needs.sum(direct => direct.size) == rules.size
}

test "a prerequisite that's declared twice is kept once" {
  expect Chain.new(Check.all, parse_first + parse_first).graph.needs == [[], [0], []]
}

fn message(error: SetupError<Text>) -> Text { "{error}" }

test message {
  :duplicate("a")    => "the test a is listed twice"
  :unknown("a")      => "a prerequisite names a, which isn't one of the tests"
  :cycle(["a", "b"]) => "the prerequisites form a cycle: a before b before a"
}

// Puts one item through the chain, and returns the answer with the tests that ran.
fn try_item(edit chain: Chain<Check>, rejected_by: [Check]) -> (Bool, List<Check>) {
  var ran = List<Check>()
  passed = chain.passes(check => {
    ran.push(check)
    Verdict { passed: not rejected_by.has(check), cost: 1 }
  })

  (passed, ran)
}

const never_sampling = Options { sample_one_in: Int.max_value() }
const always_sampling = Options { sample_one_in: 1 }

test "an item stops at its first rejection" {
  var chain = Chain.new(Check.all, parse_first, never_sampling)
  expect try_item(edit chain, []) == (true, [Check.parses, :has_price, :in_stock])
  expect try_item(edit chain, [:has_price, :in_stock]) == (false, [Check.parses, :has_price])
}

test "a chain with no tests passes everything" {
  var chain = Chain<Check>.new([], options: each(never_sampling, always_sampling))
  expect try_item(edit chain, Check.all) == (true, [])
}

test "a sampled item meets every test whose prerequisites pass" {
  var chain = Chain.new(Check.all, parse_first, always_sampling)
  expect try_item(edit chain, []) == (true, [Check.parses, :has_price, :in_stock])
  expect try_item(edit chain, [:has_price]) == (false, [Check.parses, :has_price, :in_stock])
  expect try_item(edit chain, [:parses]) == (false, [Check.parses, :in_stock])
  expect chain.sample_count == 3
}

test "a skipped test's dependents are skipped too" {
  rules = parse_first + [Prerequisite { first: :has_price, then: :in_stock }]
  var chain = Chain.new(Check.all, rules, always_sampling)
  expect try_item(edit chain, [:parses]) == (false, [Check.parses])
}

test "a sampled item's verdicts go in the window, by each test's place in the list" {
  var chain = Chain<Check>.new([:has_price, :in_stock, :parses], parse_first, always_sampling)
  _ = chain.passes(check => Verdict { passed: check is :in_stock, cost: 100 * (1 + Int(check)) })
  expect sample_in(chain.window, 0)
    == [sample.skipped, Verdict { passed: true, cost: 300 }, Verdict { passed: false, cost: 100 }]
}

data Unreachable {}

test "a test's failure reaches the caller, and leaves no partial sample" {
  var chain = Chain.new(Check.all, options: each(never_sampling, always_sampling))
  expect chain.passes(check => {
    if check is :in_stock { fail Unreachable {} }
    Verdict { passed: true, cost: 1 }
  }) fails Unreachable {}

  expect chain.sample_count == 0 and chain.window.size == 0
}

test "a failure isn't hidden on a sampled item that's already rejected" {
  var chain = Chain.new(Check.all, options: always_sampling)
  expect chain.passes(check => {
    if check is :in_stock { fail Unreachable {} }
    Verdict { passed: false, cost: 1 }
  }) fails Unreachable {}
}

test "each phase of a repeating stream is sampled at about the rate that was asked for" {
  var chain = Chain.new(Check.all, options: Options { sample_one_in: 8 }), sampled = [0; 8]
  for item in 0..32_000 {
    (_, ran) = try_item(edit chain, [:parses])
    if ran.size > 1 { sampled[item % 8] += 1 }
  }

  expect sampled.all(count => 420 < count < 580)  // 500 is expected, give or take 21.
  expect sampled.sum() == chain.sample_count
}

test is_worthwhile {
  100, 95, 5  => true
  100, 96, 5  => false
  100, 99, 0  => true
  100, 100, 0 => false
  100, 101, 0 => false
  0, 0, 0     => false
  100, 0, 100 => true
  100, 1, 100 => false
}

test "the order is reconsidered on schedule, and follows the stream when it changes" {
  options = Options { sample_one_in: 1, window_size: 6, review_every: 3 }
  var chain = Chain.new(Check.all, parse_first, options)
  for _ in 0..2 { _ = try_item(edit chain, [:in_stock]) }
  expect chain.order() == [:parses, :has_price, :in_stock]
  _ = try_item(edit chain, [:in_stock])
  expect chain.order() == [:in_stock, :parses, :has_price]

  // However long the first phase was, one window later it's forgotten.
  for _ in 0..300 { _ = try_item(edit chain, [:in_stock]) }
  for _ in 0..6 { _ = try_item(edit chain, [:has_price]) }
  expect chain.order() == [:parses, :has_price, :in_stock] and chain.switch_count == 2
}

test "a saving that's too small doesn't change the order" {
  // Swapping the two saves 1 of the 20 that these items cost.
  percent = each(5, 6)
  options = Options { sample_one_in: 1, review_every: 10, min_saving_percent: percent }
  var chain = Chain<Check>.new([:parses, :in_stock], [], options)
  for _ in 0..9 { _ = try_item(edit chain, []) }
  _ = try_item(edit chain, [:in_stock])
  expect chain.switch_count == if percent == 5 { 1 } else { 0 }
}

test "a greedy order that would cost more isn't adopted" {
  // On these items, a rejects the most, but b and c between them make it useless.
  items = ["ab", "ab", "ab", "ac", "ac", "ac", "b", "b", "c", "c"]
  options = Options { review_every: 10, min_saving_percent: 0 }
  var chain = Chain<Text>.new(["b", "c", "a"], [], options)
  for item in items {
    _ = chain.sample(name => Verdict { passed: not item.contains(name), cost: 1 })
  }

  no_limit = i128.max_value()
  proposed = greedy.propose(chain.current, chain.graph, chain.window, Selection.new(), no_limit)
    else panic("there's no limit")
  expect chain.window.cost(proposed) == 16 and chain.window.cost(chain.current) == 15
  expect chain.order() == ["b", "c", "a"]
}

test "timed tests are ordered by how long they take, and only samples read the clock" {
  var chain = Chain.new(Check.all, options: Options { sample_one_in: 4, review_every: 5 })
  var readings = 0
  for item in 0..100 {
    passed = chain.passes_timed(
      () => {
        readings += 1
        Clock.monotonic()
      },
      check => {
        _ = Timer.sleep(match check {
          :parses => 30ms
          :has_price => 20ms
          :in_stock => 10ms
        })

        item % 2 == 0
      },
    )

    expect passed == (item % 2 == 0)
  }

  expect chain.order()[0] == :in_stock
  expect readings == 2 * 3 * chain.sample_count and chain.sample_count < 40
  expect sample_in(chain.window, 0).map(verdict => verdict.cost) == [30_000, 20_000, 10_000]
}
