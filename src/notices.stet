// Decides what a connection has to be told. Nothing is queued: a connection remembers its last
// notice about each group, and is sent those that now differ. So a slow client skips stale routes.
import ./boardings { Boarding }
import ./groups { GroupKey }
import ./minutes { LocalMinute }
import ./resort { Name, Resort }
import ./state { State }
import ./users { Role }
import ./wording { advice_line, cut_off_line, overdue_line, trip_line }

pub data Notice { key: GroupKey, line: Text }

spec fn is_about(notices: [Notice], key: GroupKey) -> Bool {
  any notice in notices { notice.key == key }
}

pub type Subscriber {
  pub readonly name: Name,
  pub readonly role: Role,
  told: Map<GroupKey, Text> = Map(),
}
  claim every key, _ in @told { @role is :operator or key.0 == @name }

pub fn Subscriber.new(name: Name, role: Role) -> Subscriber { Subscriber { name, role } }

// Whether `notices` has the line that's now true of each group that this client follows, and no
// others. A guide follows their own groups, and an operator follows all that are cut off or
// overdue.
spec fn Subscriber.are_current(
  self,
  notices: Map<GroupKey, Text>,
  map: Resort,
  state: State,
  now: LocalMinute,
) -> Bool {
  every key: GroupKey {
    match (@role, state.plan_of(key), state.trip_of(key)) {
      (:guide, _, some(trip)) if key.0 == @name =>
        notices.get(key) == trip_line(map, key.1, trip, now)
      (:guide, some(dated), _) if key.0 == @name =>
        notices.get(key) == advice_line(map, key.1, dated.advice(now), dated.clocks)
      (:operator, _, some(trip)) if trip.is_overdue(now) =>
        notices.get(key) == overdue_line(map, key, trip)
      (:operator, dated, trip) =>
        notices.has(key) == (dated?.advice(now) is some(:no_route) or trip?.is_cut_off == true)
      else => not notices.has(key)
    }
  }
}

pub fn Subscriber.has_news(self, map: Resort, state: State, now: LocalMinute) -> Bool {
  @current_notices(map, state, now) != @told
}

// Returns the notices that are due, and counts them as sent.
pub fn Subscriber.take_news(
  edit self,
  map: Resort,
  state: State,
  now: LocalMinute,
) -> List<Notice> {
  claim @name == old @name and @role == old @role
  claim @are_current(@told, map, state, now)

  // There's a notice about each group whose line has changed or ended, and about no other.
  claim every key: GroupKey {
    is_about(result, key) == (@told.get(key) != (old @told).get(key))
  }

  claim every notice in result {
    notice.line == (@told.get(notice.key) else ending_line(state, @role, notice.key))
  }

  // A guide never hears of another guide's group.
  claim if @role is :guide {
    every notice in result { notice.key.0 == @name }
  }

  current = @current_notices(map, state, now)
  var news = List<Notice>()
  for key, _ in @told {
    invariant every notice in news { @told.get(notice.key) != current.get(notice.key) }
    invariant every done, _ in @told {
      _rest.has(done) or current.has(done) or is_about(news, done)
    }

    if not current.has(key) {
      news.push(Notice { key, line: ending_line(state, @role, key) })
    }
  }

  for key, line in current {
    invariant every notice in news { @told.get(notice.key) != current.get(notice.key) }
    invariant every done: GroupKey {
      _rest.has(done) or @told.get(done) == current.get(done) or is_about(news, done)
    }

    if @told.get(key) != line { news.push(Notice { key, line }) }
  }

  @told = current
  news
}

pub fn text_of(notices: [Notice]) -> Text { notices.map(notice => notice.line[..]).join("") }

// Has the notice about one of this guide's groups sent again, even if it hasn't changed. The key
// stays, so that GONE is sent if the subscription ends first.
pub fn Subscriber.repeat(edit self, group: Name) { @told[(@name, group)] = "" }

// Returns who is still coming to a lift or a slope. A guide is only told of their own groups.
pub fn Subscriber.who_is_coming(
  self,
  map: Resort,
  state: State,
  name: Name,
  now: LocalMinute,
) -> List<Boarding> {
  // An operator is told of every boarding, and a guide never hears of another guide's group.
  claim if succeeds {
    every boarding: Boarding {
      result.has(boarding)
        == (state.is_coming(boarding, map, name, now)
          and (@role is :operator or boarding.key.0 == @name))
    }
  }

  // Only the lines that the asker would get count toward the limit.
  claim match @role {
    :guide => succeeds == (state.count_coming(map, name, @name, now) <= 200_000)
    :operator => succeeds == (state.count_coming(map, name, none, now) <= 200_000)
  }

  match @role {
    :guide => state.coming(map, name, @name, now)
    :operator => state.coming(map, name, none, now)
  }
}

fn Subscriber.current_notices(
  self,
  map: Resort,
  state: State,
  now: LocalMinute,
) -> Map<GroupKey, Text> {
  claim @are_current(result, map, state, now)

  match @role {
    :guide => overlaid(
      Map.of(
        state.plans_of(@name),
        ((key, plan)) => (key, advice_line(map, key.1, plan.advice(now), plan.clocks)),
      ),
      Map.of(state.trips_of(@name), ((key, trip)) => (key, trip_line(map, key.1, trip, now))),
    )
    :operator => overlaid(
      Map.of(state.cut_off(now), ((key, group)) => (key, cut_off_line(key, group))),
      Map.of(state.overdue(now), ((key, trip)) => (key, overdue_line(map, key, trip))),
    )
  }
}

fn overlaid(take lines: Map<GroupKey, Text>, more: Map<GroupKey, Text>) -> Map<GroupKey, Text> {
  claim every key: GroupKey { result.get(key) == (more.get(key) else (old lines).get(key)) }

  for key, line in more { lines[key] = line }
  lines
}

// The notice for a group that no longer has a current one.
fn ending_line(state: State, role: Role, key: GroupKey) -> Text {
  (guide, name) = key
  match role {
    :guide => wording.own_group_gone_line(name)
    :operator if state.has_group(key) => wording.clear_line(guide, name)
    :operator => wording.gone_line(guide, name)
  }
}
