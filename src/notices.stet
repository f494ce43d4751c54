// Decides what a connection has to be told. Nothing is queued: a connection remembers its last
// notice about each group, and is sent those that now differ. So a slow client skips stale routes.
import ./groups { Group, GroupKey }
import ./minutes { ClockChange, format_time, LocalMinute }
import ./planner { Plan }
import ./resort { Name, Resort }
import ./state { State }
import ./users { Role }

pub type Subscriber { name: Name, role: Role, told: Map<GroupKey, Text> = Map() }

pub fn Subscriber.new(name: Name, role: Role) -> Subscriber { Subscriber { name, role } }

pub fn Subscriber.has_news(self, map: Resort, state: State, now: LocalMinute) -> Bool {
  @current_notices(map, state, now) != @told
}

// Returns the lines that are due, and counts them as sent.
pub fn Subscriber.take_news(edit self, map: Resort, state: State, now: LocalMinute) -> Text {
  current = @current_notices(map, state, now)
  var news = ""
  for key, _ in @told {
    if not current.has(key) { news.add(ending_line(state, @role, key)) }
  }

  for key, notice in current {
    if @told.get(key) != notice { news.add(notice) }
  }

  @told = current
  news
}

// Has a group's notice sent again, even if it hasn't changed. The key stays, so that GONE is sent
// if the subscription ends first.
pub fn Subscriber.repeat(edit self, key: GroupKey) { @told[key] = "" }

fn Subscriber.current_notices(
  self,
  map: Resort,
  state: State,
  now: LocalMinute,
) -> Map<GroupKey, Text> {
  match @role {
    :guide => Map.of(
      state.plans_of(@name),
      ((key, plan)) => (key, advice_line(map, key.1, plan.advice(now), plan.clocks)),
    )
    :operator =>
      Map.of(state.cut_off(now), ((key, group)) => (key, "CUTOFF {describe(key, group)}\n"))
  }
}

// The notice for a group that no longer has a current one.
fn ending_line(state: State, role: Role, key: GroupKey) -> Text {
  (guide, name) = key
  match role {
    :guide => "GONE {name}\n"
    :operator if state.has_group(key) => "CLEAR {guide} {name}\n"
    :operator => "GONE {guide} {name}\n"
  }
}

pub fn describe(key: GroupKey, group: Group) -> Text {
  (guide, name) = key
  "{guide} {name} {group.position} {group.home} {group.level.name}"
}

fn advice_line(map: Resort, group: Name, advice: Plan, clocks: ClockChange) -> Text {
  match advice {
    :at_home => "HOME {group}\n"
    :no_route => "CUTOFF {group}\n"
    :route(leave_by, legs) => {
      steps = legs.map(id => "{map.legs[id].name} {map.places[map.legs[id].to].name}")
      "ROUTE {group} {format_time(clocks.time_shown(leave_by))} {steps.join(" ")}\n"
    }
  }
}
