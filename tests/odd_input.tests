// Names and clocks that don't behave as most do.
import filterorder { Chain, Options, Prerequisite, Verdict }
import sim
import tasks

const nan = 0.0 / 0.0

test "NaN is never a repeat, and can't be named" {
  var chain = Chain<F64>.new([nan, nan]), runs = 0
  expect chain.passes(_ => {
    runs += 1
    Verdict { passed: true, cost: 1 }
  })

  expect runs == 2
  expect chain.offer_order(chain.order()) fails :unknown(_)
  expect Chain<F64>.new([nan, 1.0], [Prerequisite { first: nan, then: 1.0 }]) fails :unknown(_)
}

// Makes a chain's first call, on a clock that moves by `step` at each reading.
fn first_timed_call(step: Duration) -> Bool {
  var chain = Chain<Int>.new([0], [], Options { sample_one_in: 1 }), time = Clock.monotonic()
  chain.passes_timed(
    () => {
      time += step
      time
    },
    _ => true,
  )
}

test "a clock that goes backward is a panic" {
  expect first_timed_call(1ms)
  sim.allow_panics(1)
  expect tasks.isolated(() => first_timed_call(-1ms)) fails tasks.StopReport { reason: :panic, .. }
}
