// Handles one connection: it signs in, and then takes turns at sending lines and reading a request.
import error
import net
import tasks
import server/listener
import ./goodbyes
import ./minutes { clock_change, local_minute, LocalMinute, start_of_next_minute }
import ./notices { Subscriber }
import ./protocol
import ./rejection { Rejection }
import ./requests { Reply, run }
import ./resort { Resort }
import ./seats { Seat }
import ./state { database }
import ./users { User, Users }
import ./wording { ok_line, refusal_line }

const max_line_size = 1_024

pub const options: listener.Options = listener.Options {
  files_per_connection: 0,
  memory_per_connection: 256 << 10,  // the notices for all of a guide's groups
  request_read_timeout: 60s,
  shutdown_timeout: 4s,
}

pub fn handle_connection(edit connection: listener.Connection, users: Users, map: Resort) {
  // Requests are run, and notices chosen, for the user who signed in.
  claim before run(_, user, _, _) { last sign_in returned signed_in and user == signed_in }
  claim before Subscriber.take_news(subscriber, _, _, _) {
    last sign_in returned user and subscriber.name == user.name and subscriber.role == user.role
  }

  claim before Subscriber.who_is_coming(subscriber, _, _, _, _) {
    last sign_in returned user and subscriber.name == user.name and subscriber.role == user.role
  }

  // No notice or reply is still held back when the next request begins.
  claim before run(_, _, _, _) {
    after listener.Connection.send(_, _) returned _ { listener.Connection.flush returned _ }
  }

  connection.mark_idle()
  first_line = connection.read_line(max_line_size)
  user = sign_in(users, connection.socket, first_line) catch reason {
    return connection.send(refusal_line(reason))
  }

  match user.role {
    :operator => converse(edit connection, user, map, seat: none)
    :guide => converse_until_replaced(edit connection, user, map)
  }
}

// A second task ends a replaced connection, since the first may be stuck in a send or a save.
fn converse_until_replaced(edit connection: listener.Connection, user: User, map: Resort) {
  seat = Seat(user.name)
  socket = connection.socket
  tasks.cancel_when(
    () => {
      converse(edit connection, user, map, seat)
      if seat.is_replaced() { _ = tasks.sleep(forever) }  // Returning would cancel the goodbye.
    },
    () => {
      seat.wait_until_replaced()
      if seat.is_replaced() { goodbyes.hang_up_replaced(socket, seat) }
    },
  )
}

// An operator has no seat, and so is never replaced.
fn converse(edit connection: listener.Connection, user: User, map: Resort, seat: read Seat?) {
  // A client may only listen. TCP keepalive drops a dead one.
  connection.idle_timeout = forever
  var subscriber = Subscriber(user.name, user.role)
  var reply = Reply.ready(wording.signed_in_line(user.name))
  while not is_replaced(seat) {
    now = Clock.now()
    set_sending(seat, true)  // so that a goodbye can't land among these lines
    connection.send(news_and_reply(map, edit subscriber, reply, local_minute(map.zone, now)))
    connection.flush()  // Otherwise it's held back for as long as more requests are queued.
    set_sending(seat, false)
    reply = :ready("")

    line = read_line_or_news(edit connection, map, subscriber, now) else continue
    if line.trim().is_empty() or is_replaced(seat) { continue }
    reply = run(map, user, edit subscriber, protocol.parse(line)) catch e {
      match e {
        // The client may be speaking another protocol, so its later lines mustn't run.
        Rejection(:unknown_command) => return connection.send(refusal_line(:unknown_command))
        Rejection(reason) => :ready(refusal_line(reason))
        error.Error(failure) => {
          Log.line("can't save a change: {failure}")
          :ready(wording.failed_save_line(failure))
        }
      }
    }
  }
}

fn is_replaced(seat: read Seat?) -> Bool { seat is some(held) and held.is_replaced() }

fn set_sending(seat: read Seat?, is_sending: Bool) {
  if seat is some(held) { held.set_sending(is_sending) }
}

// Notices go first, so a client that has its reply is up to date.
fn news_and_reply(
  map: Resort,
  edit subscriber: Subscriber,
  reply: Reply,
  now: LocalMinute,
) -> Text {
  // A list is for the same state and minute as the notices before it.
  claim before Subscriber.who_is_coming(_, _, listed, _, minute) {
    any Subscriber.take_news(_, _, noticed, told_at) returned _ {
      identical(listed, noticed) and minute == told_at
    }
  }

  state = database.state()
  var text = notices.text_of(subscriber.take_news(map, state, now))
  match reply {
    :ready(lines) => text.add(lines)
    :coming(name) => {
      coming = subscriber.who_is_coming(map, state, name, now) catch Rejection(reason) {
        return text + refusal_line(reason)
      }

      clocks = clock_change(map.zone, now.day)
      for boarding in coming { text.add(wording.coming_line(boarding, clocks)) }
      text.add(ok_line)
    }
  }

  text
}

// Returns none if the subscriber may have news before a whole line arrives, either from a change or
// because the minute of `told_at` has ended, and perhaps a deadline with it.
fn read_line_or_news(
  edit connection: listener.Connection,
  map: Resort,
  subscriber: Subscriber,
  told_at: Moment,
) -> List<u8>? {
  minute = local_minute(map.zone, told_at)
  news = database.watch(state => subscriber.has_news(map, state, minute)) catch failure {
    Log.line("can't watch for news: {failure}")
    fail listener.EndReason.aborted
  }

  connection.mark_idle()
  time_left = min(start_of_next_minute(told_at) - Clock.now(), 1m)  // The clock may be set back.
  event = connection.wait_for_more_input_or(news.key, time_left, () => news.is_due())

  // read_line refuses a line that's too long without waiting for its end. The extra byte is a CR.
  can_read = connection.buffered().has('\n') or connection.buffered_size() > max_line_size + 1
  if event is :input and can_read { connection.read_line(max_line_size) } else { none }
}

fn sign_in(users: Users, socket: net.Conn, line: [u8]) -> User {
  (role, token) = protocol.parse_login(line)
  users.sign_in(socket, role, token)
}
