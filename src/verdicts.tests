import ./samples { flood_at }

// Each string lists the buildings that share the limit.
fn limits(before: Cap, before_sharers: Str, after: Cap, after_sharers: Str) -> Judgment {
  expiring = Set.of(before_sharers.words().map(address => flood_at(address)))
  quote = Set.of(after_sharers.words().map(address => flood_at(address)))
  judge_limits(
    Allowance { cap: before, sharers: expiring, is_pooled: false },
    Allowance { cap: after, sharers: quote, is_pooled: false },
  )
}

test "limits that are shared alike compare by amount" {
  expect limits(:up_to(100), "a b", :up_to(100), "b a") == :equal
  expect limits(:up_to(100), "a", :up_to(99.99), "a") == :lower_limit
  expect limits(:up_to(100), "a", :up_to(100.01), "a") == :higher_limit
}

test "a blanket isn't as good as a limit of one's own" {
  expect limits(:up_to(100), "a", :up_to(100), "a b") == :more_shared
  expect limits(:up_to(100), "a", :up_to(9000), "a b") == :higher_more_shared
  expect limits(:up_to(100), "a b", :up_to(100), "a") == :less_shared
  expect limits(:up_to(100), "a b", :up_to(50), "a") == :lower_less_shared
  expect limits(:up_to(100), "a b", :up_to(100), "a c") == :shared_differently
}

test "a swapped sharer doesn't hide a changed amount" {
  expect limits(:up_to(100), "a b", :up_to(50), "a c") == :lower_shared_differently
  expect limits(:up_to(100), "a b", :up_to(200), "a c") == :higher_shared_differently
}

test "an unlimited amount can't be used up" {
  expect limits(:unlimited, "a", :unlimited, "a b") == :equal
  expect limits(:unlimited, "a b", :up_to(9000), "a") == :lower_limit
}
