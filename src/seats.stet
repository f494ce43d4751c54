// Keeps track of where each of a guide's connections stands. A guide has only so many seats, so
// that a phone that keeps reconnecting can't fill the server. A new connection replaces the oldest,
// which may linger for a while, and is listed here until it has ended.
part seat_terms

import tasks
import ./resort { Name }

const max_seated = 8
const max_lingering = 8
const replaced = tasks.Notify.new()

pub shared port Seats = Seating { add, remove, set_sending, occupant }

pub type Standing =
  | seated     // Its requests are run.
  | lingering  // It has been replaced, and may stay open while its client takes its last lines.
  | evicted    // It has been replaced while too many others were lingering, and has to close now.

// One signed-in connection.
pub data Occupant {
  ticket: Int,
  standing: Standing = :seated,
  is_sending: Bool = false,  // It's in the middle of a reply or a notice.
}

pub type Seating {
  occupants: Map<Name, List<Occupant>> = Map(),  // by guide, oldest first
  last_ticket: Int = 0,
}
  claim every _, own in @occupants { tickets_of(own, :seated).size <= 8 }
  claim every _, own in @occupants { tickets_of(own, :lingering).size <= 8 }

pub fn Seating.new() -> Seating { Seating {} }

fn Seating.add(edit self, guide: Name) -> Int {
  // The newest always gets a seat, and takes only that guide's oldest, and only if it's a ninth.
  claim @held_by(guide) == (old self).held_by(guide).last_items(7) + [result]
  claim every other: Name {
    other == guide or @held_by(other) == (old self).held_by(other)
  }

  @last_ticket += 1
  edit own = @occupants.get_or_insert(guide, [])
  if own.count(it => it.standing is :seated) == max_seated
      and own.find_where(it => it.standing is :seated) is some(oldest) {
    may_linger = own.count(it => it.standing is :lingering) < max_lingering
    spec before = own
    own[oldest].standing = if may_linger { :lingering } else { :evicted }
    proof oldest_is_replaced(before, own, oldest, own[oldest].standing)
    replaced.derive(own[oldest].ticket).wake_all()
  }

  own.push(Occupant { ticket: @last_ticket })
  @last_ticket
}

fn Seating.remove(edit self, guide: Name, ticket: Int) {
  claim @held_by(guide) == (old self).held_by(guide).filter(held => held != ticket)
  claim every other: Name {
    other == guide or @held_by(other) == (old self).held_by(other)
  }

  edit own = @occupants.get(guide) else return
  proof one_leaves(own, ticket, :seated)
  proof one_leaves(own, ticket, :lingering)
  own.retain(it => it.ticket != ticket)
}

fn Seating.set_sending(edit self, guide: Name, ticket: Int, is_sending: Bool) {
  claim every anyone: Name { @held_by(anyone) == (old self).held_by(anyone) }

  edit own = @occupants.get(guide) else return
  at = own.find_where(it => it.ticket == ticket) else return
  own[at].is_sending = is_sending
}

fn Seating.occupant(self, guide: Name, ticket: Int) -> Occupant {
  @occupants.get(guide)?.first_where(it => it.ticket == ticket)
    else panic("an occupant is listed until its seat is dropped")
}

// However a connection ends, its seat is dropped, and then no longer counts.
pub unique type Seat { guide: Name, ticket: Int } cleanup Seats.remove(guide, ticket)

pub fn Seat.new(guide: Name) -> Seat { Seat { guide, ticket: Seats.add(guide) } }

pub fn Seat.standing(self) -> Standing { Seats.occupant(@guide, @ticket).standing }

pub fn Seat.is_replaced(self) -> Bool { @standing() is not :seated }

pub fn Seat.set_sending(self, is_sending: Bool) { Seats.set_sending(@guide, @ticket, is_sending) }

pub fn Seat.is_sending(self) -> Bool { Seats.occupant(@guide, @ticket).is_sending }

// Also returns if the task is canceled.
pub fn Seat.wait_until_replaced(self) {
  _ = replaced.derive(@ticket).wait_until(forever, () => @is_replaced())
}
