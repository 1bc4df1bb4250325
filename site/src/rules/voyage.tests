import ./shapes { spot_at }

expect [0, 150, 160, 400, 2620, 2630, 6800].map(off => points_for(off, 1))
  == [100, 100, 99, 90, 1, 0, 0]

expect [0, 400, 2620].map(off => points_for(off, 2)) == [85, 75, 0]

test "an island allows two looks, and then one guess" {
  var voyage = Voyage(7)
  expect not voyage.anchor(spot_at(0), spot_at(0)) and not voyage.sail_on()
  expect voyage.look() and voyage.look() and not voyage.look()
  expect voyage.anchor(spot_at(0), spot_at(0, range: 3400))
  expect not voyage.anchor(spot_at(0), spot_at(0))
  expect voyage.total() == 75 and voyage.leg() == :first
}

test "a voyage visits each leg in turn, and ends on the fifth" {
  var voyage = Voyage(7)
  for leg in Leg.all {
    expect voyage.leg() == leg and not voyage.is_over()
    expect voyage.look() and voyage.anchor(spot_at(0), spot_at(0, range: 3400))
    expect voyage.sail_on() == (leg != :fifth)
  }

  expect voyage.is_over() and voyage.total() == 450
}
