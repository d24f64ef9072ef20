// Finds shelves for a list of chores that may no longer fit, because one has been dropped or moved,
// or a car isn't where it was thought to be. A chore keeps its shelf if it can.
import ../layout { CarNumber, Layout, ShelfNumber }
import ./shelver { Move, Shelver }
import ./work { Chore, Unplannable }

// A lowering that has no shelf to go down to is dropped. A car in the queue waits for the lowerings
// if they need every shelf that it could have, unless it's the one that `cannot_wait`.
pub fn reshelve(layout: Layout, chores: [Chore], cannot_wait: CarNumber? = none) -> List<Chore> {
  claim if succeeds {
    every chore in result { chore is not :park(_, none) }
  }

  var shelver = Shelver(layout), left = copy chores, fitted = List<Chore>()
  while left.first() is some(next) {
    waits =
      next is :park(car, _) and car != cannot_wait and to_spare_shelf(shelver, next, left) is none
    at = if waits { left.find_where(chore => chore is :lower(_, _, _)) else 0 } else { 0 }
    chore = left.remove(at)
    spare = to_spare_shelf(shelver, chore, left)
    move = match chore {
      :park(car, _) => spare
        else shelver.for_parking(car, own: none, _ => false)
        else fail Unplannable {}
      :lower(_, _, _) => spare else continue
    }

    shelver.record(move)
    fitted.push(chore.to_shelf(move.to.number))
  }

  fitted
}

// A shelf is reserved only while its lowering is `left` to do, so dropping one frees its shelf.
fn to_spare_shelf(shelver: Shelver, chore: Chore, left: [Chore]) -> Move? {
  match chore {
    :park(car, own) => shelver.for_parking(car, own, shelf => has_lowering_to(left, shelf))
    :lower(car, own, _) => shelver.for_lowering(car, own, shelf => has_lowering_to(left, shelf))
  }
}

fn has_lowering_to(chores: [Chore], shelf: ShelfNumber) -> Bool {
  chores.any(chore => chore is :lower(_, to, _) and to == shelf)
}
