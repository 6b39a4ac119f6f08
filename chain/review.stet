// What follows a sample: it's recorded, which may bring a review, which may switch the order.
part of filterorder

fn Chain.record(edit self) {
  claim @window.samples()
    == latest((old @window).samples() + [@scratch.verdicts()], @options.window_size)
  claim @sample_count == old @sample_count + 1 and @keeps_or_improves(old self)

  @window.add(@scratch)
  @sample_count += 1
  ends_quick_start = @quick_start.take_review()
  if ends_quick_start or @sample_count % @options.review_every == 0 { @review() }
}

fn Chain.review(edit self) {
  claim @keeps_or_improves(old self)

  // Most proposals wouldn't save enough, and the limit ends those after their first few tests.
  var accepted = @window.select_all()
  limit = @window.replay(@current, edit accepted) * (100 - @options.min_saving_percent) / 100
  proposed = greedy.propose(@current, @graph, @window, accepted, limit) else return
  _ = @switch_if_worthwhile(proposed)
}

// This is the only way that the order changes. Returns whether it did.
fn Chain.switch_if_worthwhile(edit self, take order: List<Size>) -> Bool {
  proved require is_allowed(order, @graph.needs)

  if not is_worthwhile(@window.cost(@current), @window.cost(order), @options.min_saving_percent) {
    return false
  }

  @current = order
  @current_names = @current.map(test => @tests[test])
  @switch_count += 1
  true
}

fn is_worthwhile(current_cost: i128, proposed_cost: i128, min_saving_percent: Percent) -> Bool {
  saving = current_cost - proposed_cost
  saving > 0 and saving * 100 >= current_cost * min_saving_percent
}
