// What's said of damage, failure and loss. None of it gives a bag's number, which may be read next.
import ../rules/ledger { Item, ItemId }
import ../rules/situation { Situation }
import ../rules/troubles { Trouble }
import ./lines { Line }
import ./phrases { the, the_at_start }

pub fn describe(item: Item, trouble: Trouble) -> Text {
  match trouble {
    :damaged => "The bag with {the(item)} was found damaged"
    :failed => "{the_at_start(item)} doesn't work"
    :missing => "{the_at_start(item)} is missing"
    :found => "{the_at_start(item)} has turned up"
  }
}

pub fn announce(room: Situation, id: ItemId, trouble: Trouble) -> Line {
  finding = describe(room.item(id), trouble)
  upshot = match trouble {
    :damaged => "That bag will not be opened, and what is in it will not be used."
    :failed => "It will not be used again."
    :missing if room.holder_of(id) is some(name) =>
      "It will not be used, even if it turns up. {name} was holding it, and now stands down."
    :missing => "It will not be used, even if it turns up."
    :found => "It is put on the table, and will not be used."
  }

  Line {
    title: "Announce: {finding}",
    speech: "Please stop. {finding}. {upshot} Please touch nothing until I ask you to.",
  }
}
