type Check = parses | has_price | in_stock

const parse_first: List<Prerequisite<Check>> = [Prerequisite { first: :parses, then: :has_price }]

test "the first order is the user's, except that a test waits for its prerequisites" {
  expect Chain.new(Check.all).order() == [:parses, :has_price, :in_stock]
  chain = Chain<Check>.new([:has_price, :in_stock, :parses], parse_first)
  expect chain.order() == [:in_stock, :parses, :has_price]
}

test "a list that no order could satisfy is refused" {
  expect Chain<Check>.new([:parses, :in_stock, :parses]) fails :duplicate(:parses)
  expect Chain<Check>.new([:parses], parse_first) fails :unknown(:has_price)
  expect Chain<Check>.new([:has_price], parse_first) fails :unknown(:parses)
  circular = parse_first + [Prerequisite { first: :has_price, then: :parses }]
  expect Chain.new(Check.all, circular) fails :cycle([:has_price, :parses])
}

fn message(error: SetupError<Text>) -> Text { "{error}" }

test message {
  :duplicate("a")    => "the test a is listed twice"
  :unknown("a")      => "a prerequisite names a, which isn't one of the tests"
  :cycle(["a", "b"]) => "the prerequisites form a cycle: a before b before the first again"
}

// Puts one item through the chain, and returns the answer with the tests that ran.
fn try_item(edit chain: Chain<Check>, rejected_by: [Check]) -> (Bool, List<Check>) {
  var ran = List<Check>()
  passed = chain.passes(check => {
    ran.push(check)
    Verdict { passed: not rejected_by.has(check), cost: 1 }
  })

  (passed, ran)
}

test "an item stops at its first rejection" {
  var chain = Chain.new(Check.all, parse_first)
  expect try_item(edit chain, []) == (true, [:parses, :has_price, :in_stock])
  expect try_item(edit chain, [:has_price, :in_stock]) == (false, [:parses, :has_price])
}

test "a chain with no tests passes everything" {
  var chain = Chain<Check>.new([])
  expect try_item(edit chain, Check.all) == (true, [])
}
