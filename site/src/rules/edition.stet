import json { Json }

// Which script a ceremony follows. A record only opens by the script that it was ticked under, so a
// change to the order of steps makes a new edition, and a ceremony keeps the one that it began
// with. So does a change to the words, since the minutes have to give those that were read.
pub type Edition =
  | first
  // This one erases a void key, has whoever takes a bag hear it read, and gives a free card to
  // whoever would then have held the fewest.
  | second
  // This one only calls something sealed if it is, and counts the spares before it uses any.
  | third

pub const latest_edition = Edition.third

pub Edition is Json
