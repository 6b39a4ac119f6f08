// Why a list that `Chain.new` refuses has no order that would do, and why one that
// `offer_order` refuses isn't valid.
part of filterorder

proof fn a_fault_rules_out_every_order<Name: Equal + Copy + Owned>(
  error: SetupError<Name>,
  tests: [Name],
  rules: [Prerequisite<Name>],
  order: [Name],
) {
  require is_real_fault(error, tests, rules)
  claim not is_valid_setup(tests, rules, order)

  if error is :cycle(names) and is_valid_setup(tests, rules, order) {
    prove every at in 0..names.size {
      (order.find(names[0]) else 0) <= (order.find(names[at]) else 0)
    }
  }
}

proof fn a_fault_makes_an_order_invalid<Name: Equal + Copy + Owned>(
  error: OrderError<Name>,
  names: [Name],
  tests: [Name],
  needs: [List<Size>],
) {
  require is_fault_of_order(error, names, tests, needs)
  claim not is_valid_order(names, tests, needs)
}
