// Limits each guide's connections, so that a phone that keeps reconnecting can't fill the server.
import tasks
import ./resort { Name }

const max_per_guide = 8
const lost = tasks.Notify.new()

pub shared port Seats = Seating { add, remove, has, is_leaving, set_sending, is_sending }

pub type Seating {
  tickets: Map<Name, List<Int>> = Map(),  // each guide's signed-in connections, oldest first
  leaving: Map<Name, List<Int>> = Map(),  // replaced ones that may wait for their clients to read
  sending: Set<Int> = Set(),              // those that are in the middle of a reply or a notice
  last_ticket: Int = 0,
}
  claim every _, held in @tickets { held.size <= 8 }
  claim every _, replaced in @leaving { replaced.size <= 8 }

pub fn Seating.new() -> Seating { Seating {} }

spec fn Seating.held_by(self, guide: Name) -> [Int] { @tickets.get(guide) else [] }

fn Seating.add(edit self, guide: Name) -> Int {
  // The newest always gets a seat, and takes only that guide's oldest, and only if it's a ninth.
  claim @held_by(guide) == (old self).held_by(guide).last_items(7) + [result]
  claim every other: Name {
    other == guide or @held_by(other) == (old self).held_by(other)
  }

  @last_ticket += 1
  edit held = @tickets.get_or_insert(guide, [])
  if held.size == max_per_guide {
    oldest = held.remove(0)
    edit replaced = @leaving.get_or_insert(guide, [])
    if replaced.size < max_per_guide { replaced.push(oldest) }
    lost.derive(oldest).wake_all()
  }

  held.push(@last_ticket)
  @last_ticket
}

fn Seating.remove(edit self, guide: Name, ticket: Int) {
  claim @held_by(guide) == (old self).held_by(guide).filter(held => held != ticket)
  claim every other: Name {
    other == guide or @held_by(other) == (old self).held_by(other)
  }

  if edit @tickets.get(guide) is some(held) { held.retain(other => other != ticket) }
  if edit @leaving.get(guide) is some(replaced) { replaced.retain(other => other != ticket) }
  @sending.swap_remove(ticket)
}

fn Seating.has(self, guide: Name, ticket: Int) -> Bool {
  @tickets.get(guide) is some(held) and held.has(ticket)
}

fn Seating.is_leaving(self, guide: Name, ticket: Int) -> Bool {
  @leaving.get(guide) is some(replaced) and replaced.has(ticket)
}

fn Seating.set_sending(edit self, ticket: Int, is_sending: Bool) {
  if is_sending { @sending.add(ticket) } else { @sending.swap_remove(ticket) }
}

fn Seating.is_sending(self, ticket: Int) -> Bool { @sending.has(ticket) }

// However a connection ends, its seat is dropped, and then no longer counts.
pub unique type Seat { guide: Name, ticket: Int } cleanup Seats.remove(guide, ticket)

pub fn Seat.new(guide: Name) -> Seat { Seat { guide, ticket: Seats.add(guide) } }

pub fn Seat.is_held(self) -> Bool { Seats.has(@guide, @ticket) }

// Whether a connection that has lost its seat may stay open to deliver its last replies.
pub fn Seat.may_linger(self) -> Bool { Seats.is_leaving(@guide, @ticket) }

pub fn Seat.set_sending(self, is_sending: Bool) { Seats.set_sending(@ticket, is_sending) }

pub fn Seat.is_sending(self) -> Bool { Seats.is_sending(@ticket) }

// Also returns if the task is canceled.
pub fn Seat.wait_until_lost(self) {
  _ = lost.derive(@ticket).wait_until(forever, () => not @is_held())
}
