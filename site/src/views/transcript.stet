// The minutes, laid out to be printed and signed.
import icons { Icon }
import locale
import extra/data_table
import ../rules/ceremony { Ceremony }
import ../rules/situation { Situation }
import ../words/histories { histories }
import ../words/minutes { Minute, inventory, minutes, outcome }
import ../words/phrases { listed, standing }
import ./custody { HistoryTable }
import ./direction { left_to_right }

pub view Transcript(ceremony: Ceremony) {
  var has_histories = false

  live events = minutes(ceremony)

  <div class="transcript">
    <div class="row tools">
      <label>
        <input type="checkbox" checked={edit @has_histories}/>"Attach every custody history"
      </label>
      <button class="primary end" on.click={Window.print()}>
        <Icon name={icons.printer}/>"Print"
      </button>
    </div>
    <article class="paper">
      <Preamble ceremony={ceremony}/>
      <h3>"Proceedings"</h3>
      if @events.is_empty() {
        <p class="muted">"Each step will appear here once it's ticked."</p>
      }
      <ol class="events">
        for index, minute in @events key index {
          <Proceeding minute={minute} began={@events[0].at}/>
        }
      </ol>
      <Inventory room={ceremony.room}/>
      <h3>"Signatures"</h3>
      <ul class="signatures">
        <li>"{ceremony.plan.chair}, chair"</li>
        for person in ceremony.room.people {
          <li>"{person.name}, {standing(ceremony.room, person).lower_ascii()}"</li>
        }
      </ul>
      if @has_histories {
        for index, history in histories(ceremony) key index {
          <section class="history">
            <h3>"History of {history.name}"</h3><HistoryTable history={history}/>
          </section>
        }
      }
    </article>
  </div>
}

view Preamble(ceremony: Ceremony) {
  plan = ceremony.plan

  <header>
    <p class="eyebrow">
      if plan.is_rehearsal { "Minutes of a rehearsal" } else { "Minutes of the key ceremony" }
    </p>
    <h2>{plan.title}</h2>
    if ceremony.log.first() is some(first) {
      <p class="muted">
        "{locale.moment_date(first.event.at, :long)} · Times are in {locale.zone_name() else "local time"}"
      </p>
    }
    <p class="summary">
      "{plan.threshold} of {plan.custodians.size} cards open the count. "
      "Each step needs {plan.witnesses_needed.with_noun("witness", "witnesses")}. "
      <b>{outcome(ceremony.room)}</b>
    </p>
  </header>
}

view Inventory(room: Situation) {
  live columns = [
    data_table.column("name", "Object", sortable: false, cell_class: "wrap"),
    data_table.column("place", "Where", sortable: false, cell_class: "wrap"),
    data_table.column("seal", "Seal", sortable: false, cell_class: "wrap"),
    data_table.column("why_struck", "Why it was struck", sortable: false, cell_class: "wrap"),
  ]
  live rows = inventory(room)

  // One page has them all, since a long list without pages only draws the rows that are in view.
  live query = data_table.Query { page_size: @rows.size }
  live table = data_table.table(@rows, row => row.name, @columns, query: @query)

  <section class="inventory">
    <h3>"Cards and equipment"</h3>
    <data_table.Table table={@table} label="Cards and equipment"/>
  </section>
}

view Proceeding(minute: Minute, began: Moment) {
  // The preamble only gives the day on which the ceremony began.
  time = if locale.local_date(minute.at) == locale.local_date(began) {
    locale.moment_time(minute.at, :medium)
  } else {
    locale.date_time(minute.at, time_style: :medium)
  }

  <li class.detour={minute.part == :detour}>
    <time>{time}</time>
    <div>
      if minute.number is some(number) {
        <h4>"{number}. {minute.title}"</h4>
        <p class="speech">"“{left_to_right(minute.speech)}”"</p>
        <p class="attested">{"{minute.reading} Confirmed by {listed(minute.signers)}.".trim()}</p>
      } else {
        <h4>"Reported: {minute.title}"</h4>
        if not minute.note.is_empty() { <p class="note">"Note: {minute.note}"</p> }
      }
    </div>
  </li>
}
