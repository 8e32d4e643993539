// Works out which farmers have to be told of a change, and what.
import ./plan { Farm }
import ./schedule { Dates }

pub data Move { farm: Size, was: Dates, now: Dates }

// Returns the moves of each farmer who has any, by their address in lower case. Someone with two
// farms in the run has one entry, and so gets one email. `was` and `now` have each farm's dates.
// The first `finished` farms are left out, since their farmers saw the gang go.
pub fn by_farmer(
  farms: [Farm],
  finished: Int,
  was: [Dates],
  now: [Dates],
) -> Map<Text, List<Move>> {
  require was.size == farms.size and now.size == farms.size

  // **Nobody is missed.** If an unfinished farm's dates changed, its farmer is told the old and the
  // new.
  claim every at, farm in farms {
    if at >= finished and was[at] != now[at] {
      result.get(farm.email.lower_ascii()) is some(told)
        and told.has(Move { farm: at, was: was[at], now: now[at] })
    }
  }

  // **No false alarm.** A farmer is only told of their own unfinished farms, if those did move.
  claim every address, told in result {
    not told.is_empty() and every move in told {
      finished <= move.farm < farms.size
        and farms[move.farm].email.lower_ascii() == address
        and move.was == was[move.farm]
        and move.now == now[move.farm]
        and move.was != move.now
    }
  }

  var moves = Map<Text, List<Move>>()
  for at, farm in farms {
    if at < finished or was[at] == now[at] { continue }
    moves.get_or_insert(farm.email.lower_ascii(), [])
      .push(Move { farm: at, was: was[at], now: now[at] })
  }

  moves
}
