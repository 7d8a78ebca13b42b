const nothing = Known { value: none, own_limit: none }

fn worth(value: Money) -> Known { Known { value, own_limit: 50 } }

test "a percentage is taken of the amount that it names" {
  expect amount_of(:percentage(2, :value, none), worth(1000)) == 20
  expect amount_of(:percentage(2, :limit, none), worth(1000)) == 1
  expect amount_of(:percentage(2, :stated(300), none), nothing) == 6
  expect amount_of(:percentage(2, :value, 25), worth(1000)) == 25
  expect amount_of(:percentage(2, :value, 15), worth(1000)) == 20
  expect amount_of(:percentage(0.5, :value, none), worth(1)) == 0.01
}

test "the same percentage of a higher value is narrower" {
  two = Formula.percentage(2, :value, none)
  expect judge_deductibles(two, worth(1000), two, worth(1100)) == :higher_deductible
  expect judge_deductibles(:flat(20), nothing, two, worth(1000)) == :equal
  expect judge_deductibles(:flat(21), nothing, two, worth(1000)) == :lower_deductible
}

test "a percentage of an unknown amount isn't compared, even with itself" {
  two = Formula.percentage(2, each(:value, :limit, :loss, :unstated), each(none, 10))
  expect judge_deductibles(two, nothing, two, nothing) == :unknown_base
  expect judge_deductibles(two, worth(1000), two, nothing) == :unknown_base
  expect judge_deductibles(two, nothing, :flat(0), worth(1000)) == :unknown_base
}
