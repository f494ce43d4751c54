// Limits each guide's connections, so that a phone that keeps reconnecting can't fill the server.
import tasks
import ./resort { Name }

const max_per_guide = 8
const lost = tasks.Notify.new()

pub shared port Seats = Seating { add, remove, has }

// The tickets of each guide's signed-in connections, oldest first.
pub type Seating { tickets: Map<Name, List<Int>> = Map(), last_ticket: Int = 0 }
  claim every _, held in @tickets { held.size <= 8 }

pub fn Seating.new() -> Seating { Seating {} }

spec fn Seating.held_by(self, guide: Name) -> [Int] { @tickets.get(guide) else [] }

fn Seating.add(edit self, guide: Name) -> Int {
  // The newest always gets a seat, and takes only that guide's oldest, and only if it's a ninth.
  claim @held_by(guide) == (old self).held_by(guide).last_items(7) + [result]
  claim every other: Name {
    other == guide or @held_by(other) == (old self).held_by(other)
  }

  @last_ticket += 1
  edit held = @tickets.get_or_insert(guide, [])
  if held.size == max_per_guide { lost.derive(held.remove(0)).wake_all() }
  held.push(@last_ticket)
  @last_ticket
}

fn Seating.remove(edit self, guide: Name, ticket: Int) {
  claim @held_by(guide) == (old self).held_by(guide).filter(held => held != ticket)
  claim every other: Name {
    other == guide or @held_by(other) == (old self).held_by(other)
  }

  if edit @tickets.get(guide) is some(held) { held.retain(other => other != ticket) }
}

fn Seating.has(self, guide: Name, ticket: Int) -> Bool {
  @tickets.get(guide) is some(held) and held.has(ticket)
}

// However a connection ends, its seat is dropped, and then no longer counts.
pub unique type Seat { guide: Name, ticket: Int } cleanup Seats.remove(guide, ticket)

pub fn Seat.new(guide: Name) -> Seat { Seat { guide, ticket: Seats.add(guide) } }

pub fn Seat.is_held(self) -> Bool { Seats.has(@guide, @ticket) }

// Also returns if the task is canceled.
pub fn Seat.wait_until_lost(self) {
  _ = lost.derive(@ticket).wait_until(forever, () => not @is_held())
}
