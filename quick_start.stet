// Has a chain sample its first items, and then brings one review.

type Remaining = Int where it >= 1

pub type QuickStart =
  | under_way(Remaining)  // This many more samples have to be begun.
  | owes_review           // It has been used up, and its review waits for a sample to be added.
  | over

// How many more samples have to be begun.
pub spec fn QuickStart.left(self) -> Int {
  if self is :under_way(left) { left } else { 0 }
}

pub fn QuickStart.new(size: Int) -> QuickStart {
  if size > 0 { :under_way(size) } else { :over }
}

// This comes before the item's tests, so that a sample uses up one even if its call fails.
pub inline fn QuickStart.begin_sample(edit self) {
  if self is :under_way(left) {
    self = if left == 1 { :owes_review } else { :under_way(left - 1) }
  }
}

// This comes after a sample is added. Returns whether that one brings the quick start's review.
pub inline fn QuickStart.take_review(edit self) -> Bool {
  if self is not :owes_review { return false }
  self = :over
  true
}
