// What the gang really shore on one day, and whether that can follow the work before it.
import error
import ./closed { farms_finished, flock_at, left_at }
import ./plan { Farm, Farms, Sheep }
import ./schedule { Day, SheepLeft, Stint }

pub data Count { day: Day, farms: List<Shorn> }

// `farm` is a position in the plan. With no `left`, the farm's flock stays as it was.
pub data Shorn { farm: Size, sheep: Sheep, left: SheepLeft? = none }

// Returns the count's stints. `earlier` has all the work before its day.
pub fn Count.stints_after(self, earlier: [Stint], farms: [Farm]) -> List<Stint> {
  require every shorn in @farms { shorn.farm < farms.size }

  // It's taken if it goes on from where the gang was, whatever the weather and the tally.
  claim succeeds == @can_follow(earlier, farms)
  claim if succeeds {
    result.size == @farms.size and every i, stint in result {
      stint.day == @day and @farms[i].is_recorded_by(stint, earlier, farms)
    }
  }

  var counted = List<Stint>()
  for i, shorn in @farms {
    number = shorn.farm + 1
    if shorn.farm != farms_finished(earlier) + i {
      fail error.conflict(
        "Farm {number} is out of turn. A count's farms have to be consecutive, from the first that's unfinished as that day begins."
      )
    }

    had = left_at(earlier, shorn.farm, farms[shorn.farm])
    left = shorn.left
      else SheepLeft.of(had - shorn.sheep)
      else fail error.conflict(
        "Farm {number} had only {had} sheep left. If it had more, give `left` too."
      )

    if left > 0 and i < @farms.size - 1 {
      fail error.conflict("Farm {number} would have {left} sheep left, so no farm can follow it.")
    }

    counted.push(Stint { farm: shorn.farm, day: @day, sheep: shorn.sheep, left })
  }

  counted
}

// Fails unless a plan could have the flocks that this work leaves.
pub fn check_flocks(worked: [Stint], farms: [Farm]) {
  claim if succeeds {
    every at, farm in farms { 1 <= flock_at(worked, at, farm) <= 1_000_000 }
  }

  var recounted = List<Farm>()
  for at, farm in farms {
    flock = Sheep.of(flock_at(worked, at, farm))
      else fail error.conflict("Farm {at + 1} would have a flock of over 1,000,000 sheep.")
    recounted.push(Farm { ..farm, flock })
  }

  if Farms.of(recounted) is none {
    fail error.conflict("The run would have over 1,000 days of shearing.")
  }
}

// ## The terms that the claims use

// Its farms are consecutive from the first that's unfinished, and only the last has sheep left.
pub spec fn Count.can_follow(self, earlier: [Stint], farms: [Farm]) -> Bool {
  every i, shorn in @farms {
    shorn.farm == farms_finished(earlier) + i
      and shorn.left_after(earlier, farms) >= 0
      and (shorn.left_after(earlier, farms) == 0 or i == @farms.size - 1)
  }
}

spec fn Shorn.left_after(self, earlier: [Stint], farms: [Farm]) -> Int {
  if @left is some(given) { return given }
  farm = farms.get(@farm) else return -1
  left_at(earlier, @farm, farm) - @sheep
}

pub spec fn Shorn.is_recorded_by(self, stint: Stint, earlier: [Stint], farms: [Farm]) -> Bool {
  stint.farm == @farm and stint.sheep == @sheep and stint.left == @left_after(earlier, farms)
}
