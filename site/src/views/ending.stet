import icons { Icon }
import ../rules/ceremony { Ceremony }
import ../words/outline { outline, sections }
import ../words/phrases { must_qualify_sealed }
import ./desk { Sheet }
import ./record_files

pub view Ending(ceremony: Ceremony, on.show: Sheet) {
  is_complete = ceremony.room.phase == :closed
  detours = sections(outline(ceremony)).count(section => section.part == :detour)

  <article class="ending paper">
    <span class="wax" class.void={not is_complete}>
      <Icon name={if is_complete { icons.key_round } else { icons.ban }}/>
    </span>
    <h2 tabindex="-1" autofocus>
      if is_complete { "The ceremony is closed" } else { "The ceremony was called off" }
    </h2>
    <p>
      if is_complete {
        "The key is under seal with its custodians. It will take {ceremony.plan.threshold} of their "
        "{ceremony.room.seats.size} cards to open the count."
      } else {
        "Everything in the room "
        if must_qualify_sealed(ceremony.room) { "that has not been struck " }
        "is under seal, and no key from this ceremony may be used."
      }
    </p>
    <dl>
      <div><dt>"Steps witnessed"</dt><dd>"{ceremony.steps_done()}"</dd></div>
      <div><dt>"Seals broken"</dt><dd>"{ceremony.room.ledger.broken.size}"</dd></div>
      <div><dt>"Detours"</dt><dd>"{detours}"</dd></div>
    </dl>
    <div class="row">
      <button class="primary" on.click={on.show(:custody)}>"See the chain of custody"</button>
      <button on.click={on.show(:minutes)}>"Read the minutes"</button>
      <button class="ghost" on.click={record_files.put_away()}>"Start another…"</button>
    </div>
  </article>
}
