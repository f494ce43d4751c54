import random
import time
import ./groups { Group }
import ./map_file
import ./minutes { ClockChange, Minute }
import ./planner { Plan, Planner }
import ./resort { Leg, Level }
import ./state { Update }

const example_map: [u8] = embed "../example.map"
const today = time.Date { year: 2027, month: 3, day: 1 }

// Applies an update to the test's own copy of the legs.
fn apply(edit legs: List<Leg>, name: Name, update: Update) {
  for edit leg in legs {
    if leg.name != name { continue }
    match update {
      :close => leg.is_open = false
      :open => leg.is_open = true
      :wait(wait, _) => leg.wait = wait
      :last(last, _) => leg.last = last
    }
  }
}

fn random_update(edit rng: random.Rng) -> Update {
  match rng.below(5) {
    0 => :close
    1 => :wait(rng.below(30), none)
    2 => :last(900 + rng.below(120), none)
    else => :open
  }
}

// What the test expects of a group. `advice` is what its guide should last have been sent.
data Expected { name: Name, group: Group, plan: Plan? = none, advice: Plan? = none }

// This trusts the planner and the wording, and checks that `has_news` agrees with `take_news`, so
// no connection sleeps through news or spins. src/scenes/random_days.tests trusts neither.
test "through a windy afternoon, exactly the changes are announced" (seed: u32) {
  map = map_file.parse(example_map.utf8_lossy())
  var rng = random.new(seed), state = State.new(), legs = copy map.legs, groups = List<Expected>()
  var guide = Subscriber("anna", :guide), operator = Subscriber("olga", :operator)
  for i in 0..6 {
    group = Group {
      position: map.places[rng.below(map.places.size)].name,
      home: map.places[rng.below(2)].name,
      level: Level.all[rng.below(4)],
    }

    state.report(map, ("anna", "g{i}"), group, today)
    groups.push(Expected { name: "g{i}", group })
  }

  for minute in 840..1020 by 6 {
    var planner = Planner(map.places.size, legs), to_guide = "", cleared = "", cut_off = ""
    for edit it in groups {
      plan = planner.plan(it.group.query(map, ClockChange {}), it.plan)
      advice = if plan is :route(leave_by, _) and leave_by < minute { Plan.no_route } else { plan }
      if it.advice != advice {
        to_guide.add(advice_line(map, it.name, advice, ClockChange {}))
        if advice is :no_route {
          Group { position, home, level } = it.group
          cut_off.add("CUTOFF anna {it.name} {position} {home} {level.name}\n")
        }

        if it.advice is some(:no_route) { cleared.add("CLEAR anna {it.name}\n") }
      }

      it.plan = plan
      it.advice = advice
    }

    now = LocalMinute { day: today, minute }
    expect guide.has_news(map, state, now) == (to_guide != "")
    expect text_of(guide.take_news(map, state, now)) == to_guide
    expect text_of(operator.take_news(map, state, now)) == cleared + cut_off

    name = map.legs[rng.below(map.legs.size)].name
    update = random_update(edit rng)
    state.publish(map, name, update, map.zone.start_of_day(today) + 1m * minute)
    apply(edit legs, name, update)
  }
}
