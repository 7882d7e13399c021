import ./ledger { Item, Place }
import ./seals { Seal }

// A time in which an item kept one place and one seal. Moment n is just after the nth event, and
// `until` is the first moment that isn't included.
pub data Stay { key from: Size, until: Size, place: Place, seal: Seal? }

// Takes one item as it was at each moment.
pub fn stays_of(moments: [Item]) -> List<Stay> {
  // The stays run from the first moment to the last, with no gap and no overlap.
  claim (result.first()?.from else 0) == 0 and (result.last()?.until else 0) == moments.size
  claim every i in 1..result.size { result[i].from == result[i - 1].until }
  claim every stay in result { stay.from < stay.until <= moments.size }

  // Each is true for as long as it lasts.
  claim every stay in result {
    every at in stay.from..stay.until {
      moments[at].place == stay.place and moments[at].seal == stay.seal
    }
  }

  var stays = List<Stay>()
  for at, item in moments {
    if stays.last() is some(last) and last.place == item.place and last.seal == item.seal {
      stays[stays.size - 1].until = at + 1
    } else {
      stays.push(Stay { from: at, until: at + 1, place: item.place, seal: item.seal })
    }
  }

  stays
}
