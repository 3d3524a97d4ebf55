import ./country { Network }
import ./name { Name }

// Alpha is preferred to Beta. In January the regions want 1, 10, 100 and 1,000 GB. They're covered
// by both, by Alpha, by Beta and by neither.
fn two_networks() -> Country {
  var france = Country { name: Name("France") }
  for network in ["Alpha", "Beta"] {
    france.add_network(Network { name: Name(network), deal: 0 }, 0)
  }

  for at, region in ["Both", "Alpha's", "Beta's", "Neither"] {
    france.add_region(Name(region))
    france.regions[at].set_demand(0, [10.pow(at), 2 * 10.pow(at)])
  }

  for (region, network) in [(0, 1), (0, 0), (1, 0), (2, 1)] {
    france.regions[region].set_coverage(0, network, true)
  }

  france
}

test "demand lands on the first listed network that covers it" {
  var france = two_networks()
  expect route(france, 0) == Traffic { carried: [11, 100], uncovered: 1000 }
  france.lists[0] = [1, 0]
  expect route(france, 0) == Traffic { carried: [10, 101], uncovered: 1000 }
}

test "coverage that's lost sends later months down the list" {
  var france = two_networks()
  for edit region in france.regions { region.set_coverage(1, 0, false) }
  expect route(france, 0) == Traffic { carried: [11, 100], uncovered: 1000 }
  expect route(france, 1) == Traffic { carried: [0, 202], uncovered: 2020 }
}

test "with no networks, all demand is uncovered" {
  france = Country { name: Name("France"), regions: two_networks().regions }
  expect route(france, 0) == Traffic { carried: [], uncovered: 1111 }
}
