import ./ledger { Place }
import ./seals { Seal }

pub type Mark = good | struck | missing

// An item as it was at one moment.
pub data Snapshot { place: Place, seal: Seal?, mark: Mark }

// A time in which an item kept one place, seal and mark. Moment n is just after the nth event, and
// `until` is the first moment that isn't included.
pub data Stay { key from: Size, until: Size, place: Place, seal: Seal?, mark: Mark }

fn Stay.snapshot(self) -> Snapshot { Snapshot { place: @place, seal: @seal, mark: @mark } }

// Takes one item as it was at each moment.
pub fn stays_of(moments: [Snapshot]) -> List<Stay> {
  // The stays run from the first moment to the last, with no gap and no overlap.
  claim (result.first()?.from else 0) == 0 and (result.last()?.until else 0) == moments.size
  claim every i in 1..result.size { result[i].from == result[i - 1].until }
  claim every stay in result { stay.from < stay.until <= moments.size }

  // Each is true for as long as it lasts.
  claim every stay in result {
    every at in stay.from..stay.until {
      moments[at] == Snapshot { place: stay.place, seal: stay.seal, mark: stay.mark }
    }
  }

  var stays = List<Stay>()
  for at, item in moments {
    if stays.last() is some(last) and last.snapshot() == item {
      stays[stays.size - 1].until = at + 1
    } else {
      stays.push(Stay {
        from: at,
        until: at + 1,
        place: item.place,
        seal: item.seal,
        mark: item.mark,
      })
    }
  }

  stays
}
