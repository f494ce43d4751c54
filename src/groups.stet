// A guide's group, and what it's advised to do.
import time
import ./minutes { ClockChange, LocalMinute }
import ./planner { Plan, Query }
import ./rejection { Rejection }
import ./resort { Level, Name, Resort }
import ./skiing { Goal }

// Each guide names their own groups, so a key is the guide's name and then the group's.
pub type GroupKey = (Name, Name)

// What a guide reports about a group.
pub data Group { position: Name, home: Name, level: Level }

// What the planner is to be asked for a report, or none if the map lacks its position or its
// village.
pub spec fn Group.spec_query(self, map: Resort, clocks: ClockChange) -> Query? {
  from = try map.places.find_where(place => place.name == @position)
  home = try map.places.find_where(place => place.name == @home and place.is_village)
  Query { from, goal: Goal { home, level: @level, clocks } }
}

pub fn Group.query(self, map: Resort, clocks: ClockChange) -> Query {
  claim if succeeds { @spec_query(map, clocks) == result } else { @spec_query(map, clocks) is none }

  from = map.place_ids.get(@position) else fail Rejection.no_such_place
  home = map.place_ids.get(@home) else fail Rejection.no_such_village
  if not map.places[home].is_village { fail Rejection.no_such_village }
  Query { from, goal: Goal { home, level: @level, clocks } }
}

// A plan is for the day on which its group was last reported. Otherwise a stranded group would
// seem to be safe again at midnight.
pub data DatedPlan { day: time.Date, clocks: ClockChange, plan: Plan }

// The rank of the last minute before the group is cut off. One that's at home has none.
pub fn DatedPlan.deadline(self) -> Int? {
  match @plan {
    :at_home => none
    :route(leave_by, _) => LocalMinute { day: @day, minute: leave_by }.rank()
    :no_route => Int.min_value()
  }
}

// Returns the plan, or :no_route if it can't be followed now. A plan is for a later day if the
// server's date has been set back, and its deadline would then never pass today.
pub fn DatedPlan.advice(self, now: LocalMinute) -> Plan {
  // A route is offered on its own day, up to and including its last minute, and at no other time.
  claim match @plan {
    :route(leave_by, _) if now.day != @day or now.minute > leave_by => result is :no_route
    else => result == @plan
  }

  deadline = @deadline() else return @plan
  if now.rank() <= deadline < now.rank_of_next_day() { @plan } else { :no_route }
}
