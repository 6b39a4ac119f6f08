type Check = parses | has_price | in_stock

const parse_first: List<Prerequisite<Check>> = [Prerequisite { first: :parses, then: :has_price }]

test "the first order is the user's, except that a test waits for its prerequisites" {
  expect Chain.new(Check.all).order() == [:parses, :has_price, :in_stock]
  chain = Chain<Check>.new([:has_price, :in_stock, :parses], parse_first)
  expect chain.order() == [:in_stock, :parses, :has_price]
}

test "a list that no order could satisfy is refused" {
  expect Chain<Check>.new([:parses, :in_stock, :parses]) fails :duplicate(:parses)
  expect Chain<Check>.new([:parses], parse_first) fails :unknown(:has_price)
  expect Chain<Check>.new([:has_price], parse_first) fails :unknown(:parses)
  circular = parse_first + [Prerequisite { first: :has_price, then: :parses }]
  expect Chain.new(Check.all, circular) fails :cycle([:has_price, :parses])
}

fn message(error: SetupError<Text>) -> Text { "{error}" }

test message {
  :duplicate("a")    => "the test a is listed twice"
  :unknown("a")      => "a prerequisite names a, which isn't one of the tests"
  :cycle(["a", "b"]) => "the prerequisites form a cycle: a before b before the first again"
}
