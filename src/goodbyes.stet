// Ends a connection with `BYE`, for the listener's reasons or because it has been replaced.
import net
import tasks
import server/listener
import ./seats { Seat }
import ./wording { Goodbye, goodbye_line }

const max_discard_size = 64 << 10
const max_stall = 1s  // A replaced client that takes nothing for this long has stopped reading.

pub fn send_goodbye(socket: net.Conn, reason: listener.EndReason) {
  why: Goodbye = match reason {
    :full => :full
    :idle => :idle
    :too_long => :too_long
    :draining => :shutdown
    :stopped(_) | :closed | :aborted => return
  }

  _ = Net.write(socket, goodbye_line(why))
}

// How far a connection's output has got. It changes for as long as the client is taking it.
data Progress { written: Int = 0, in_flight: Int = 0 }

fn progress_of(socket: net.Conn) -> Progress {
  Progress { written: Net.bytes_written(socket), in_flight: Net.unacked_bytes(socket) }
}

// Says goodbye after the replies that are on their way, and waits while the client is taking them.
// The listener's own way of closing would let any number of replaced connections keep their slots.
pub fn hang_up_replaced(socket: net.Conn, seat: Seat) {
  goodbye = goodbye_line(:replaced)
  var unsent: [u8] = goodbye.bytes, unread = List<u8>()
  var progress = Progress {}, last_moved = Clock.monotonic()
  unread.reserve(max_discard_size)
  loop {
    if not unsent.is_empty() and not seat.is_sending() {
      :sent(count) = Net.write_some(socket, unsent) else break
      unsent = unsent[count..]
      if unsent.is_empty() { Net.shutdown(socket) }
    }

    // Closing with input unread resets the connection, which could lose what was sent.
    unread.clear()
    _ = Net.read_some(socket, edit unread, max_discard_size)

    before = replace(edit progress, progress_of(socket))
    if progress != before { last_moved = Clock.monotonic() }
    is_done = unsent.is_empty() and progress.in_flight == 0 and unread.is_empty()
    has_stalled = Clock.monotonic() - last_moved >= max_stall
    if is_done or has_stalled or seat.standing() is :evicted { break }
    if tasks.sleep(10ms) is not :woke { break }
  }

  Net.close(socket)
}
