// The whole script at a glance: the steps that were ticked, and then those that are foreseen.
import ../rules/ceremony { Action, Ceremony, Event }
import ../rules/forecast { forecast }
import ../rules/script { Part, next_cue }
import ../rules/steps { Step }
import ./lines { line_for }
import ./trouble_lines { torn_warning }

pub data Heading { key number: Int, title: Text, part: Part }

// A run of steps in one part of the script.
pub data Section { key first_number: Int, part: Part, headings: List<Heading> }

pub fn outline(ceremony: Ceremony) -> List<Heading> {
  ticked = ceremony.log.filter(entry => entry.event.action is :tick(_))
  rooms = ticked.map(entry => entry.before) + forecast(ceremony.room).map(ahead => ahead.room)
  var headings = List<Heading>()
  for index, room in rooms {
    cue = next_cue(room) else panic("each of these rooms had a step to take")
    title = line_for(ceremony.plan, room, cue.step).title
    headings.push(Heading { number: index + 1, title, part: cue.part })
  }

  headings
}

pub fn sections(headings: [Heading]) -> List<Section> {
  var found = List<Section>()
  for heading in headings {
    if found.last()?.part != heading.part {
      found.push(Section { first_number: heading.number, part: heading.part, headings: [] })
    }

    found[found.size - 1].headings.push(heading)
  }

  found
}

// What a mishap would lead to, so that the chair can see that before putting it on the record.
pub data Consequence { detour: List<Text>, warning: Text? }

pub fn consequence_of(take ceremony: Ceremony, action: Action) -> Consequence? {
  ceremony.record(Event { at: Moment.from_ms(0), action }) catch _ { return none }
  detour = forecast(ceremony.room).filter(ahead => ahead.cue.part == :detour)
  var warnings = List<Text>()
  for incident in ceremony.room.unannounced {
    if incident is :left_torn(id) { warnings.push(torn_warning(ceremony.room, id)) }
  }

  warnings += warnings_about(detour.map(ahead => ahead.cue.step))
  Consequence {
    detour: detour.map(ahead => line_for(ceremony.plan, ahead.room, ahead.cue.step).title),
    warning: if warnings.is_empty() { none } else { warnings.join(" ") },
  }
}

fn warnings_about(steps: [Step]) -> List<Text> {
  // A key may be voided on the way, but then no new one follows.
  if steps.last() is some(:call_off(_)) { return ["The ceremony will end without a key."] }
  steps.filter_map(setback_in)
}

table setback_in(step: Step) -> Text? {
  :void_key        => "The key will be void, and every card will have to be written again."
  :await_deputy(_) => "The ceremony will be on hold until a deputy comes."
  else             => none
}
