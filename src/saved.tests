import ./country { Swap }
import ./model { Change, plan_after }
import ./samples { closed_for, two_countries }

// The sample plan's file, without its line breaks and spaces.
fn compact(plan: Plan) -> Text { encode(plan).replace("\n", "").replace(" ", "") }

test "the file has the lists and their bills" {
  var plan = two_countries()
  plan.reorder(1, Swap { rising: 1, falling: 0 }, 6)
  text = compact(plan)
  expect text.contains(
    `"lists":[{"from_month":1,"networks":["Gamma","Delta"]},`
      + `{"from_month":7,"networks":["Delta","Gamma"]}]`
  )
  expect text.starts_with(
    `{"expected":{"bill":"3420.00","uncovered_gb":60,"deals":[`
      + `{"name":"Group","gb":1500,"bill":"3000.00","short_of_promise_gb":0},`
      + `{"name":"Spot","gb":420,"bill":"420.00","short_of_promise_gb":0}]}`
  )
  expect compact(two_countries()).contains(`"short_of_promise_gb":300`)
}

test "a plan reads back as it was" (changes: List<Change>, terms: Terms) {
  var plan = plan_after(changes)
  plan.add_deal(Deal { name: Name("Côte \"d'Or\""), terms })
  plan.add_network(0, Network { name: Name("Latecomer"), deal: 3 })
  expect decode(encode(plan)) == plan
}

test "bills in the file aren't trusted" {
  expect encode(decode(compact(closed_for(2)).replace("3720.00", "1.00"))) == encode(closed_for(2))
}

test "a file that contradicts itself is refused, with the reason" {
  (good, bad, reason) = each(
    (`"Spain"`, `"FRANCE"`, "FRANCE appears twice"),
    (`"Spot"`, `"group"`, "group appears twice"),
    (`"Beta"`, `"Alpha"`, "in France, Alpha appears twice"),
    (`"Alps"`, `"Paris"`, "in France, Paris appears twice"),
    (`"Alps"`, `""`, `in France, "" can't be a name`),
    (`"deal":"Spot"`, `"deal":"Spit"`, "in France, there's no deal called Spit"),
    (`["Beta"]`, `["Delta"]`, "in France, there's no network called Delta"),
    (`["Alpha","Beta"]`, `["Beta","Beta"]`, "in France, Beta appears twice"),
    (`["Alpha","Beta"]`, `["Beta"]`, "in France, the list for March leaves out a network"),
    (`["Beta"]}`, `["Beta"]},{"from_month":1,"networks":[]}`, "in France, month 1 is out of order"),
    (`[100,`, `[-1,`, "demand_gb"),
    (`[100,`, `[`, "demand_gb"),
    (`"steps":[]`, `"steps":[{"above":5,"price":1},{"above":5,"price":2}]`, "steps"),
    (`"closed_months":2`, `"closed_months":13`, "closed_months"),
    (`"minimum"`, `"minimun"`, "isn't known to this version"),
  )

  contents = compact(closed_for(2)).replace(good, bad)
  var refusal = ""
  _ = decode(contents) catch e { refusal = e.reason }
  expect refusal.contains(reason)
}

test "a file may give a closed month's coverage to an unlisted network, which then has to stay" {
  var plan = decode(
    compact(closed_for(2))
      .replace(`"lists":[{"from_month":1`, `"lists":[{"from_month":3`)
      .replace("[100,100,", "[0,0,")
      .replace("[10,10,", "[0,0,")
  )
  expect plan.countries[0].lists[1] == [] and plan.countries[0].regions[0].covered_by[1] == [0, 1]
  expect plan.remove_network(0, 0) fails :in_closed_month
  expect plan.remove_country(0) fails :in_closed_month
}

test "a damaged file is refused, or is a plan that can be saved" (position: u16, byte: u8) {
  var contents = copy compact(closed_for(2)).bytes
  contents[Int(position) % contents.size] = byte
  plan = decode(contents) catch _ { return }
  expect decode(encode(plan)) == plan
}
