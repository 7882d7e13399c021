// Every difference between the editions of the script. The code asks `Edition.has` for one by name,
// and never compares editions. The claims and the observer do compare them, so that a slip here
// can't change both the code and its checks.
import json { Json }

// Which script a ceremony follows. A record only opens by the script that it was ticked under, so a
// change to the order of steps makes a new edition, and a ceremony keeps the one that it began
// with. So does a change to the words, since the minutes have to give those that were read.
pub type Edition = first | second | third

pub const latest_edition = Edition.third

pub Edition is Json

// Each holds in the edition that brought it, and in all the later ones.
pub table Amendment       | since: Edition {
  // An object can be reported torn, damaged, failed, missing or found.
  damage_and_loss         | :second
  // A void key is erased, and so is that of a ceremony that's called off. Before, it was left on.
  key_erasing             | :second
  // Whoever takes a bag has confirmed its reading. Before, anyone's reading would do.
  taker_hears_reading     | :second
  // Of those with no card, whoever would then have held the fewest gets a free one. Before, it went
  // to the first who was listed.
  free_card_to_fewest     | :second
  // The spare cards are counted before any is used. Before, they were brought in until none was
  // left.
  spares_counted          | :third
  // The wipe's "every card" leaves out any that's struck. Before, it only left out a missing one.
  wipe_omits_struck       | :third
  // At a recess or a call-off, "everything is under seal" leaves out what's struck or out of the
  // room. Before, only the second edition's recess left anything out, which was what's missing.
  under_seal_omits_struck | :third
  // A torn bag that waits for a deputy is called torn. Before, it was said to stay sealed.
  torn_bag_called_torn    | :third
}

pub fn Edition.has(self, amendment: Amendment) -> Bool { Int(self) >= Int(amendment.since) }
