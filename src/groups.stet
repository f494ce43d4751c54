// A guide's group, and what it's advised to do.
import time
import ./minutes { LocalMinute }
import ./planner { Plan, Trip }
import ./rejection { Rejection }
import ./resort { Level, Name, Resort }

// Each guide names their own groups, so a key is the guide's name and then the group's.
pub type GroupKey = (Name, Name)

// What a guide reports about a group.
pub data Group { position: Name, home: Name, level: Level }

pub fn Group.trip(self, map: Resort) -> Trip {
  from = map.place_ids.get(@position) else fail Rejection.no_such_place
  home = map.place_ids.get(@home) else fail Rejection.no_such_village
  if not map.places[home].is_village { fail Rejection.no_such_village }
  Trip { from, home, level: @level }
}

// A plan is for the day on which its group was last reported. Otherwise a stranded group would
// seem to be safe again at midnight.
pub data DatedPlan { day: time.Date, plan: Plan }

// Returns the plan, or :no_route once it's too late to follow it.
pub fn DatedPlan.advice(self, now: LocalMinute) -> Plan {
  if @plan is :route(leave_by, _) and (@day, leave_by) < (now.day, now.minute) {
    :no_route
  } else {
    @plan
  }
}
