// Has a chain sample its first items, and then brings one review.

pub type QuickStart {
  pub readonly size: Int,

  // How many items the chain has begun to sample, including those whose calls failed.
  pub readonly samples_begun: Int = 0,

  // It has been used up, and its review waits for a sample to be added.
  pub readonly owes_review: Bool = false,
}

pub fn QuickStart.new(size: Int) -> QuickStart { QuickStart { size } }

pub inline fn QuickStart.is_under_way(self) -> Bool { @samples_begun < @size }

// This comes before the item's tests, so that a sample uses up one even if its call fails.
pub fn QuickStart.begin_sample(edit self) {
  @samples_begun += 1
  if @samples_begun == @size { @owes_review = true }
}

// This comes after a sample is added. Returns true just once, if that sample brings the review.
pub fn QuickStart.take_review(edit self) -> Bool { replace(edit @owes_review, false) }
