// The terms in which the claims about seats are stated.
part of seats

spec fn tickets_of(occupants: [Occupant], standing: Standing) -> [Int] {
  occupants.filter(it => it.standing == standing).map(it => it.ticket)
}

spec fn Seating.held_by(self, guide: Name) -> [Int] {
  tickets_of(@occupants.get(guide) else [], :seated)
}

// ## Lemmas

proof fn tickets_join(first: [Occupant], second: [Occupant], standing: Standing) {
  claim tickets_of(first + second, standing)
    == tickets_of(first, standing) + tickets_of(second, standing)
}

// Replacing the oldest seated connection takes just its ticket off the seated ones.
proof fn oldest_is_replaced(
  before: [Occupant],
  after: [Occupant],
  oldest: Size,
  standing: Standing,
) {
  require before.find_where(it => it.standing is :seated) == oldest, standing is not :seated
  require after
    == before[..oldest] + [Occupant { ..before[oldest], standing }] + before[oldest + 1..]
  claim tickets_of(before, :seated) == [before[oldest].ticket] + tickets_of(after, :seated)
  claim tickets_of(after, :lingering).size
    == tickets_of(before, :lingering).size + if standing is :lingering { 1 } else { 0 }

  // The two lists differ only in the oldest, so each is split around it.
  (older, newer) = (before[..oldest], before[oldest + 1..])
  prove before == older + [before[oldest]] + newer
  prove tickets_of(older, :seated) == []
  tickets_join(older + [before[oldest]], newer, :seated)
  tickets_join(older, [before[oldest]], :seated)
  tickets_join(older + [after[oldest]], newer, :seated)
}

proof fn one_leaves(occupants: [Occupant], ticket: Int, standing: Standing) {
  claim tickets_of(occupants.filter(it => it.ticket != ticket), standing)
    == tickets_of(occupants, standing).filter(other => other != ticket)

  if not occupants.is_empty() { one_leaves(occupants[1..], ticket, standing) }
}
