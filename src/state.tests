import ./map_file

const today = time.Date { year: 2027, month: 3, day: 1 }
const header = "zone UTC\nvillage town\nplace top\n"
const on_top = Group { position: "top", home: "town", level: :red }

test "a full quota refuses a new group, and still lets an old one move" {
  map = map_file.parse(header)
  var state = State {}
  for i in 0..100 { state.report(map, ("guide-0", "group-{i}"), on_top, today) }
  expect state.report(map, ("guide-0", "extra"), on_top, today) fails :too_many_groups

  for i in 100..10_000 {
    state.report(map, ("guide-{i / 100}", "group-{i}"), on_top, today)
  }

  expect state.report(map, ("newcomer", "extra"), on_top, today) fails :too_many_groups
  state.report(map, ("guide-0", "group-0"), Group { ..on_top, position: "town" }, today)
  expect state.plans_of("guide-0")[0].1.plan == :at_home
}

test "closures and groups follow their names into an edited map" {
  run = "slope run top town 5 16:00 red\n"
  map = map_file.parse("{header}{run}")
  var state = State {}
  state.report(map, ("anna", "reds"), on_top, today)
  state.publish(map, "run", :close)

  (edited, plan) = each(
    ("{header}slope road top town 9 15:00 blue\n{run}", Plan.route(900, [0])),
    ("zone UTC\nvillage town\n", Plan.no_route),
  )
  state.plan_afresh(map_file.parse(edited))
  expect state.plans_of("anna")[0].1.plan == plan
}
