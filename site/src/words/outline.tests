import ../rules/chance { ceremonies }
import ../rules/edition { Edition }
import ../rules/helpers { next_step, report, tick }

// What comes of the ceremony if it's played on, with nothing more going wrong.
fn outcomes(take ceremony: Ceremony) -> List<Text> {
  var found = List<Text>()
  while not ceremony.room.is_over() {
    if ceremony.lacks_witnesses() {
      report(edit ceremony, :joined("Witness number {ceremony.log.size}", :witness))
      continue
    }

    if next_step(ceremony) is :await_deputy(_) { return found + ["on hold"] }
    if next_step(ceremony) == :void_key { found.push("written again") }
    tick(edit ceremony)
  }

  if ceremony.room.phase == :closed { found } else { ["end without a key"] }
}

test "before any mishap, the chair is warned of just what comes of it" (
  seed: u32,
  edition: Edition,
) {
  set_time_limit(120s)
  for whole in ceremonies(seed, edition) {
    var ceremony = Ceremony(whole.plan, edition: edition)
    for entry in whole.log {
      before = copy ceremony
      ceremony.record(entry.event)
      if ceremony.room.unannounced.size <= before.room.unannounced.size { continue }
      consequence = consequence_of(before, entry.event.action) else panic("it was accepted")
      warned = consequence.warning else ""
      expected = outcomes(ceremony)
      for outcome in ["written again", "on hold", "end without a key"] {
        expect warned.contains(outcome) == expected.has(outcome)
      }
    }
  }
}
