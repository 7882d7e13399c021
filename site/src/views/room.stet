// The room as the observers see it. Every object is drawn once, where it is.
import avatar { Avatar }
import icons { Icon }
import ../rules/ledger { ItemId, Place }
import ../rules/people { Person }
import ../rules/script { next_cue }
import ../rules/situation { Situation }
import ../words/phrases { standing }
import ./thing { Shape, Thing }

pub view Room(room: Situation) {
  live outside = room.people.filter(person => not person.is_present)

  <section class="room" aria-label="The room">
    <div class="zone baize">
      <h3 class="eyebrow"><Icon name={icons.eye}/>"On the table"</h3>
      <Things room={room} place={:table}/>
      if room.items_at(:table).is_empty() { <p class="bare">"The table is clear."</p> }
    </div>
    <ul class="seats">
      for person in room.people if person.is_present and room.has_seat(person.name) {
        <Attendee room={room} person={person}/>
      }
    </ul>
    if not @outside.is_empty() {
      <div class="zone outside">
        <h3 class="eyebrow"><Icon name={icons.door_open}/>"Out of the room"</h3>
        <ul>
          for person in @outside { <Attendee room={room} person={person}/> }
        </ul>
      </div>
    }
    <div class="zone safe">
      <h3 class="eyebrow"><Icon name={icons.vault}/>"In the safe"</h3>
      <Things room={room} place={:safe}/>
      if room.items_at(:safe).is_empty() { <p class="bare">"The safe is empty."</p> }
    </div>
    <EvidenceBox room={room}/>
    <ul class="gallery">
      for person in room.people if person.is_present and not room.has_seat(person.name) {
        <Attendee room={room} person={person}/>
      }
    </ul>
  </section>
}

view Attendee(room: Situation, person: Person) {
  <li>
    <div class="who">
      <Avatar name={person.name} aria-hidden="true"/>
      <p><b>{person.name}</b><small>{standing(room, person)}</small></p>
    </div>
    <Things room={room} place={:held_by(person.name)}/>
  </li>
}

view EvidenceBox(room: Situation) {
  <div class="zone evidence">
    <h3 class="eyebrow"><Icon name={icons.archive}/>"In the evidence box"</h3>
    <Things room={room} place={:evidence_box}/>
    if room.ledger.broken.is_empty() {
      <p class="bare">"No seal has been broken yet."</p>
    } else {
      <p class="spent">
        "Broken seals:"
        for seal in room.ledger.broken key seal.identity { <s class="digits">"{seal}"</s> }
      </p>
    }
  </div>
}

view Things(room: Situation, place: Place) {
  ids = room.items_at(place)

  if ids.is_empty() { return }

  step = next_cue(room)?.step

  <div class="things">
    for id in ids {
      item = room.item(id)

      // The chair has to type the number that they hear, and not one that they can see.
      <Thing
        name={item.name}
        shape={shape_of(room, id)}
        seal={item.seal}
        mark={room.mark(id)}
        is_subject={step?.subject() == id}
        is_number_hidden={step == :check_seal(id)}
      />
      if not room.items_at(:inside(id)).is_empty() {
        <div class="slot">
          <small>"in its slot"</small><Things room={room} place={:inside(id)}/>
        </div>
      }
    }
  </div>
}

fn shape_of(room: Situation, id: ItemId) -> Shape {
  if room.written.has(id) { return :written_card }
  if room.item(id).is_card { return :blank_card }

  // The ledger begins with the machine that makes the key.
  if id == 0 or room.twins.get(0) == id { :machine } else { :other_equipment }
}
