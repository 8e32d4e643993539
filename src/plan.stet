// What the contractor plans. Each limit is tested as a plan is read.
import json { Json }
import smtp
import time

pub const max_farms = 200
pub const max_work_days = 1_000

// Names are put in emails and sheets, where a line break could pass for the service's own words.
pub type Name = Text
  where not it.is_blank()
      and it.char_count() <= 100
      and not it.char_list().any(c => c.is_unsafe_to_print()),
    "must be one line of 1 to 100 characters"

pub type Email = Text where smtp.Address.parse(it) is not none, "must be an email address"
pub type Sheep = Int where 1 <= it <= 1_000_000

// This leaves far more of the calendar after a run's start than work and rain can use up.
pub type RunDate = time.Date where 2000 <= it.year <= 2999, "must be in the years 2000 to 2999"

// `daily_tally` is how many of this farm's sheep the gang can shear in a day.
pub data Farm is Json { name: Name, email: Email, flock: Sheep, daily_tally: Sheep }

pub type Farms = List<Farm>
  where 1 <= it.size <= max_farms and it.sum(farm => farm.work_days()) <= max_work_days,
    "must be 1 to 200 farms, with at most 1,000 days of shearing between them"

pub data Plan is Json { name: Name, start: RunDate, farms: Farms }

// A farmer is an email address, whatever its capitals.
pub fn Plan.has_farmer(self, address: Str) -> Bool {
  @farms.any(farm => farm.email.lower_ascii() == address.lower_ascii())
}

// Whether the plans differ in nothing but their addresses.
pub fn Plan.has_same_work_as(self, other: Plan) -> Bool {
  claim result
    == (@name == other.name
      and @start == other.start
      and @farms.size == other.farms.size
      and every at, farm in @farms { farm == Farm { ..other.farms[at], email: farm.email } })

  if @name != other.name or @start != other.start or @farms.size != other.farms.size {
    return false
  }

  for at, farm in @farms {
    if farm != (Farm { ..other.farms[at], email: farm.email }) { return false }
  }

  true
}

// How many days the farm would take by itself.
fn Farm.work_days(self) -> Int { @flock.ceil_div(@daily_tally) }

// ## The terms that the claims use

// It differs from `other` in nothing but the address of the farm at this position, if in that.
pub spec fn Plan.corrects(self, other: Plan, at: Int) -> Bool {
  @name == other.name
    and @start == other.start
    and @farms.size == other.farms.size
    and every i, farm in @farms {
      farm.name == other.farms[i].name
        and farm.flock == other.farms[i].flock
        and farm.daily_tally == other.farms[i].daily_tally
        and (farm.email == other.farms[i].email or i == at)
    }
}
