test group_limit {
  100, growth_allowance  => 100
  101, growth_allowance  => 98
  500, growth_allowance  => 4
  501, growth_allowance  => 3
  2000, growth_allowance => 3
}
