import ../rules/chance { ceremonies }
import ../rules/edition { Edition }

test "the outcome names what's missing, and each struck machine that wasn't cleared of its key" (
  seed: u32,
  edition: Edition,
) {
  set_time_limit(120s)
  for ceremony in ceremonies(seed, edition) {
    titles = minutes(ceremony).map(minute => minute.title)
    for id, item in ceremony.room.ledger.items {
      made_at = ceremony.log.find_last_where(
        entry => entry.event.action is :tick(tick)
          and tick.step == :make_key
          and entry.before.machine() == id
      )
      clearings = ["Wipe the {item.name}", "Erase the void key from the {item.name}"]
      is_left = made_at is some(at) and not titles[at..].any(title => clearings.has(title))
      is_warned_of = is_left and ceremony.room.struck.has(id)
      name = if item.is_card { item.name } else { "The {item.name}" }
      is_missing = titles.count(it => it == "{name} is missing")
        > titles.count(it => it == "{name} has turned up")
      said = outcome(ceremony.room)
      expect said.contains("{name} in the evidence box") == (is_warned_of and not is_missing)
      expect said.contains("{name} is missing, and may hold") == (is_warned_of and is_missing)
      expect said.contains("{name} is missing") == is_missing
    }
  }
}
