// What's kept in the browser between visits. A day can be lived again from its morning, so all
// that's saved of it is how far it has got.
import json { Json }
import ./rules/day { Day }
import ./rules/family { Family }
import ./rules/plan { Plan }
import ./rules/timeline { minutes_in_day }

pub data Save { family: Family, plan: Plan, minutes: Int where 0 <= it <= minutes_in_day }
pub Save is Json

pub fn at_dawn(family: Family) -> Save {
  Save { family, plan: family.plan_for(family.last_ground), minutes: 0 }
}

pub fn Save.day(self) -> Day {
  var day = @family.wake(@plan)
  day.run_until(@minutes)
  day
}
