// A run as it's stored. Its dates aren't stored, but worked out whenever they're needed.
import ./plan { Plan }
import ./schedule { Stint }

pub data Run { plan: Plan }

pub fn Run.stints(self) -> List<Stint> {
  schedule.stints(@plan.start.day_number(), @plan.farms, [])
}
