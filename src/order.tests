import ./helpers { after }

// Every order, with repeats if a hazard comes more than once.
fn orders_of(hazards: [Hazard]) -> List<List<Hazard>> {
  last = hazards.last() else return [[]]
  var orders = List<List<Hazard>>()
  for shorter in orders_of(hazards[..hazards.size - 1]) {
    for at in 0..=shorter.size { orders.push(shorter[..at] + [last] + shorter[at..]) }
  }

  orders
}

// Drives a neat house through each order in turn, and sorts the orders by how many places differ
// from the neat house, and then alphabetically.
fn expect_extremes(hazards: [Hazard]) {
  tried = orders_of(hazards).map(order => (house.differences(after(order), Clay.new()), order))
  mildest = tried.sorted_by(((places, order)) => (places, order.map(hazard => hazard.name)))[0].1
  wildest = tried.sorted_by(((places, order)) => (-places, order.map(hazard => hazard.name)))[0].1
  expect Order.mildest.arrange(hazards) == mildest
  expect Order.wildest.arrange(hazards) == wildest
}

test "no order is milder than the mildest, or wilder than the wildest" (route: [Hazard?; 4]) {
  set_time_limit(120s)
  expect_extremes(route.filter_map(hazard => hazard))
}

test "the same goes for six hazards, some of which come twice" {
  set_time_limit(120s)
  expect_extremes([:roundabout, :hay, :pothole, :hay, :thumb, :roundabout])
}

test "a tie goes to the order that's first alphabetically, and not in the list of hazards" {
  (first, second) = each((Hazard.hay, Hazard.toll), (Hazard.goose, Hazard.stop))
  expect house.differences(after([first, second]), neat)
    == house.differences(after([second, first]), neat)
  order = each(Order.mildest, Order.wildest)
  expect order.arrange([first, second]) == [first, second]
  expect order.arrange([second, first]) == [first, second]
}
