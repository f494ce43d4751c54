import ./map_file

const today = time.Date { year: 2027, month: 3, day: 1 }
const noon = Moment.from_seconds(1_803_902_400)  // today, in UTC
const header = "zone UTC\nvillage town\nplace top\n"
const on_top = Group { position: "top", home: "town", level: :red }

test "a full quota refuses a new group, and still lets an old one move" {
  map = map_file.parse(header)
  var state = State {}
  for i in 0..100 { state.report(map, ("guide-0", "group-{i}"), on_top, today) }
  expect state.report(map, ("guide-0", "extra"), on_top, today) fails :too_many_groups

  for i in 100..10_000 {
    state.report(map, ("guide-{i / 100}", "group-{i}"), on_top, today)
  }

  expect state.report(map, ("newcomer", "extra"), on_top, today) fails :too_many_groups
  state.report(map, ("guide-0", "group-0"), Group { ..on_top, position: "town" }, today)
  expect state.plans_of("guide-0")[0].1.plan == :at_home
}

test "closures and groups follow their names into an edited map" {
  run = "slope run top town 5 16:00 red\n"
  map = map_file.parse("{header}{run}")
  var state = State {}
  state.report(map, ("anna", "reds"), on_top, today)
  state.publish(map, "run", :close, noon)

  (edited, plan) = each(
    ("{header}slope road top town 9 15:00 blue\n{run}", Plan.route(900, [0])),
    ("zone UTC\nvillage town\n", Plan.no_route),
  )
  state.plan_afresh(map_file.parse(edited))
  expect state.plans_of("anna")[0].1.plan == plan
}

test "a last departure that was saved without its time counts as from another day" {
  (saved, applies) = each((990, 960), (900, 900))
  map = map_file.parse("{header}slope run top town 5 16:00 red\n")
  var state = State {}
  state.times.put(("run", "top"), Times { last: saved })
  state.publish(map, "run", :wait(5, none), noon)
  expect state.legs_on(map, today)[0].last == applies
  state.publish(map, "run", :last(saved, none), noon)
  expect state.legs_on(map, today)[0].last == saved
}

// Returns the rule that an edit breaks, in a state in which anna has all the groups that she may.
fn broken_rule(make_edit: fn(edit State, Resort)) -> Text? {
  map = map_file.parse("{header}slope run top town 5 16:00 red\n")
  var before = State {}
  for i in 0..100 { before.report(map, ("anna", "g{i}"), on_top, today) }

  var after = copy before, tx = saved_state.fake_tx("", Moment.epoch())
  make_edit(edit after, map)
  saved_state.run_rules(before, after, edit tx)
  tx.broken_rule.map(failure => "{failure}")
}

test "the rules refuse a group without a plan, and a plan without a group" {
  rule = "a report and its plan come and go together"
  tomorrow = Report { group: on_top, day: time.Date { ..today, day: 2 } }
  expect broken_rule((state, _) => state.remove_group(("anna", "g0"))) is none
  expect broken_rule((state, _) => state.reports.remove(("anna", "g0"))) == rule
  expect broken_rule((state, _) => state.reports.put(("beat", "g0"), tomorrow)) == rule
  expect broken_rule((state, _) => state.reports.put(("anna", "g0"), tomorrow)) == rule
}

test "the rules refuse a trip that outlasts its group" {
  broken = broken_rule((state, map) => {
    state.set_off(map, ("anna", "g0"), LocalMinute { day: today, minute: 720 })
    state.reports.remove(("anna", "g0"))
  })

  expect broken == "a report and its plan come and go together"
}

test "the rules refuse an update that drops a group" {
  update = each(Update.close, :wait(5, none))
  expect broken_rule((state, map) => state.publish(map, "run", update, noon)) is none
  broken = broken_rule((state, map) => {
    state.publish(map, "run", update, noon)
    state.remove_group(("anna", "g0"))
  })

  expect broken == "no change both publishes and alters a subscription"
}

test "the rules refuse a group that's over its guide's quota" {
  guide = each("anna", "beat")
  broken = broken_rule((state, _) => {
    state.reports.put((guide, "extra"), Report { group: on_top, day: today })
    state.plans.put((guide, "extra"), DatedPlan {
      day: today,
      clocks: ClockChange {},
      plan: :no_route,
    })
  })

  expect broken == if guide == "anna" { some("a new group is within the quotas") } else { none }
}
