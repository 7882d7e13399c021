// A line for each item, in which a stay is as wide as the number of events that it lasted.
import widgets/tooltips
import ../rules/ceremony { Ceremony }
import ../rules/ledger { Item, Place }
import ../rules/script { Part }
import ../rules/stays { Mark, Stay }
import ../words/histories { item_stays, sealing }
import ../words/minutes { minutes }
import ../words/phrases { whereabouts }
import ./direction { left_to_right }

table Shade | label: Str {
  safe      | "Safe"
  table     | "Table"
  person    | "With a person"
  machine   | "In the machine"
  evidence  | "Evidence box"
}

table shade_of(place: Place) -> Shade {
  :safe         => :safe
  :table        => :table
  :held_by(_)   => :person
  :inside(_)    => :machine
  :evidence_box => :evidence
}

table prefix_for(mark: Mark) -> Str {
  :good    => ""
  :struck  => "Struck · "
  :missing => "Missing · "
}

pub view Timeline(ceremony: Ceremony, edit chosen: Text) {
  items = ceremony.room.ledger.items

  <div class="scroller">
    <div class="timeline" style.min-width="{10 + ceremony.log.size}rem">
      <span></span>
      <div class="track">
        for index, run in runs(ceremony) key index {
          <span
            class="run"
            class.detour={run.part == :detour}
            style.flex-grow={run.moments}
            data-tip={run.part.title}
          >
            <span>{run.part.title}</span>
          </span>
        }
      </div>
      for id, item in items key id {
        <button class="plain" aria-pressed={@chosen == item.name} on.click={@chosen = item.name}>
          {item.name}
        </button>
        <div class="track" role="group" aria-label="Where {item.name} has been">
          for stay in item_stays(ceremony, id) { <Bar stay={stay} items={items}/> }
        </div>
      }
    </div>
  </div>
  <ul class="legend">
    for shade in Shade.all {
      <li><span class="stay at-{shade.name}"></span>{shade.label}</li>
    }
    <li><span class="stay sealed"></span>"Under seal"</li>
    <li><span class="stay at-person struck"></span>"Struck"</li>
    <li><span class="stay missing"></span>"Missing"</li>
  </ul>
  <tooltips.Tooltips/>
}

view Bar(stay: Stay, items: [Item]) {
  shade = shade_of(stay.place)
  summary = "{prefix_for(stay.mark)}{whereabouts(stay.place, items)}. {sealing(stay.seal)}."

  <span
    class="stay at-{shade.name}"
    class.sealed={stay.seal is not none}
    class.struck={stay.mark == :struck}
    class.missing={stay.mark == :missing}
    style.flex-grow={stay.until - stay.from}
    role="img"
    aria-label={summary}
    data-tip={left_to_right(summary)}
  >
    <span class="caption">
      {prefix_for(stay.mark)}
      if stay.place is :held_by(name) { {name} } else { {shade.label} }
      // A right-to-left name would otherwise swap the parts of the number.
      if stay.seal is some(seal) { " · " <bdi dir="ltr">"{seal}"</bdi> }
    </span>
  </span>
}

data Run { part: Part, moments: Int }

// The parts of the script, for the top of the chart. The first moment is before any step.
fn runs(ceremony: Ceremony) -> List<Run> {
  var found: List<Run> = [Run { part: :opening, moments: 1 }]
  for minute in minutes(ceremony) {
    if found[found.size - 1].part != minute.part {
      found.push(Run { part: minute.part, moments: 0 })
    }

    found[found.size - 1].moments += 1
  }

  found
}
