// What's said of damage, failure and loss. None of it gives a bag's number, which may be read next.
import ../rules/ledger { Item, ItemId }
import ../rules/situation { Situation }
import ../rules/troubles { Trouble }
import ./lines { Line }
import ./phrases { the, the_at_start }

pub fn describe(item: Item, trouble: Trouble) -> Text {
  match trouble {
    :torn => "The bag with {the(item)} tore in full view"
    :damaged => "The bag with {the(item)} was found damaged"
    :failed => "{the_at_start(item)} doesn't work"
    :missing => "{the_at_start(item)} is missing"
    :found => "{the_at_start(item)} has turned up"
  }
}

pub fn announce(room: Situation, id: ItemId, trouble: Trouble) -> Line {
  finding = describe(room.item(id), trouble)
  upshot = match trouble {
    :torn => "Keep that bag where everyone can see it."
    :damaged => "That bag will not be opened, and what is in it will not be used."
    :failed => "It will not be used again."
    :missing if room.holder_of(id) is some(name) =>
      "It will not be used, even if it turns up. {name} was holding it, and now stands down."
    :missing => "It will not be used, even if it turns up."
    :found => "It is put on the table, and will not be used."
  }

  Line {
    title: "Announce: {finding}",
    speech: "Please stop. {finding}. {upshot} Please touch nothing until I ask you to.",
  }
}

pub fn left_torn(item: Item) -> Line {
  Line {
    title: "Announce that the torn bag with {the(item)} counts as damaged",
    speech: "The bag with {the(item)} is torn, and can no longer be changed in full view. It "
      + "counts as found damaged, so it will not be opened, and what is in it will not be used.",
  }
}

// The chair is told this before doing anything that would leave a bag torn.
pub fn torn_warning(room: Situation, id: ItemId) -> Text {
  holder = room.holder_of(id).map(name => " and {name} will stand down") else ""
  "The torn bag will count as found damaged, so {the(room.item(id))} will be struck{holder}."
}
