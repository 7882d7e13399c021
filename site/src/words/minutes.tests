import ../rules/chance { random_ceremony }
import ../rules/edition { Edition }

test "the outcome names each struck machine that made a key and wasn't cleared of it" (
  seed: u32,
  edition: Edition,
) {
  set_time_limit(120s)
  ceremony = random_ceremony(seed, edition: edition)
  titles = minutes(ceremony).map(minute => minute.title)
  for id, item in ceremony.room.ledger.items {
    made_at = ceremony.log.find_last_where(
      entry => entry.event.action is :tick(tick)
        and tick.step == :make_key
        and entry.before.machine() == id
    )
    clearings = ["Wipe the {item.name}", "Erase the void key from the {item.name}"]
    is_left = made_at is some(at) and not titles[at..].any(title => clearings.has(title))
    expect outcome(ceremony.room).contains("The {item.name} in the evidence box")
      == (is_left and ceremony.room.struck.has(id))
  }
}
