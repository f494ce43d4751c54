// Runs one request for a user who has signed in. A write is confirmed only once it's on disk.
import ./minutes { local_day }
import ./notices { Subscriber }
import ./protocol { Request }
import ./rejection { Rejection }
import ./resort { Name, Resort }
import ./state { Change, database, save, State, Update }
import ./users { User }
import ./wording { ok_line }

// The answer to WHO is only worked out as it's sent, from the same state and minute as the notices
// that go before it. Otherwise a minute could end between the two, and they'd disagree.
pub type Reply = ready(Text) | coming(name: Name)

spec fn change_asked_for(user: User, request: Request) -> Change? {
  match request {
    :ping | :status(_) | :who(_) | :what_if(_, _) => none
    :publish(name, update) => Change.publish(name, update)
    :report(name, group) => Change.report((user.name, name), group)
    :go(name) => Change.go((user.name, name))
    :done(name) => Change.remove((user.name, name))
    :dismiss(guide, name) => Change.remove((guide, name))
  }
}

pub fn run(map: Resort, user: User, edit subscriber: Subscriber, request: Request) -> Reply {
  // Only an operator can publish, or ask about or end a group that isn't their own.
  claim before save(_, change) {
    match change {
      :publish(_, _) => user.role is :operator
      :report(key, _) | :go(key) => user.role is :guide and key.0 == user.name
      :remove(key) => user.role is :operator or key.0 == user.name
    }
  }

  claim before State.would_cut_off(_, _, _, _, _) { user.role is :operator }

  // Whoever may ask for something isn't turned away before it has been tried.
  claim match (user.role, request) {
    (:operator, :publish(_, _) | :dismiss(_, _)) => save called
    (:guide, :report(_, _) | :go(_) | :done(_)) => save called
    (:operator, :what_if(_, _)) => State.would_cut_off called
    else => true
  }

  claim before State.would_cut_off(_, _, name, update, _) { request == :what_if(name, update) }

  // A request is confirmed only once the change that it asks for has been saved.
  claim if succeeds and change_asked_for(user, request) is some(asked) {
    any save(_, change) returned _ { change == asked }
  }

  claim before save(_, change) { change_asked_for(user, request) == change }
  claim subscriber.name == old subscriber.name and subscriber.role == old subscriber.role

  // Anyone may ask WHO about a name on the map, and that has no notice sent again.
  claim if request is :who(name) {
    identical(subscriber, old subscriber)
      and succeeds == (any leg in map.legs { leg.name == name })
      and if succeeds { result == :coming(name) }
  }

  if not request.is_allowed_for(user.role) { fail Rejection.not_allowed }
  match request {
    :ping => {}
    :status(name) => return :ready(status(map, name))
    :who(name) => {
      map.check_leg_name(name)
      return :coming(name)
    }
    :what_if(name, update) => return :ready(what_if(map, name, update))
    :publish(name, update) => save(map, :publish(name, update))
    :report(name, group) => {
      save(map, :report((user.name, name), group))
      subscriber.repeat(name)
    }
    :go(name) => {
      save(map, :go((user.name, name)))
      subscriber.repeat(name)
    }
    :done(name) => save(map, :remove((user.name, name)))
    :dismiss(guide, name) => save(map, :remove((guide, name)))
  }

  :ready(ok_line)
}

fn status(map: Resort, name: Name) -> Text {
  map.check_leg_name(name)
  today = local_day(map.zone, Clock.now())
  legs = database.state().legs_on(map, today).filter(leg => leg.name == name)
  legs.map(leg => wording.leg_line(map, leg)).join("") + ok_line
}

fn what_if(map: Resort, name: Name, update: Update) -> Text {
  stranded = database.state().would_cut_off(map, name, update, Clock.now())
  stranded.map(((key, group)) => wording.would_cut_off_line(key, group)).join("") + ok_line
}
