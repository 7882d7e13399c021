// Where the chair tells the page that something has happened.
import icons { Icon }
import widgets/dialog
import widgets/toasts
import ../rules/ceremony { Ceremony }
import ../rules/incidents { Report }
import ../rules/people { Role }
import ../rules/plan { is_nameless }
import ../rules/troubles { Trouble, troubles_offered }
import ../session
import ../words/phrases { listed, standing }
import ./preview { DetourPreview }

type Question = departure | arrival | trouble | recess | call_off

pub view Mishaps(ceremony: Ceremony, on.interrupt) {
  var asking: Question? = none

  fn ask(question: Question) {
    @asking = question
    on.interrupt()
  }

  <section class="mishaps">
    <h3 class="eyebrow">"Has something happened?"</h3>
    <div class="row">
      <button on.click={ask(:departure)}><Icon name={icons.log_out}/>"Someone left"</button>
      <button on.click={ask(:arrival)}><Icon name={icons.log_in}/>"Someone arrived"</button>
      if ceremony.room.edition.has(:damage_and_loss) {
        <button on.click={ask(:trouble)}>
          <Icon name={icons.triangle_alert}/>"Damage or loss"
        </button>
      }
      <button disabled={not ceremony.room.can_recess()} on.click={ask(:recess)}>
        <Icon name={icons.coffee}/>"Recess"
      </button>
      <button disabled={ceremony.room.halt == :for_good} on.click={ask(:call_off)}>
        <Icon name={icons.ban}/>"Call it off"
      </button>
    </div>
  </section>

  question = @asking else return

  match question {
    :departure => <Departure ceremony={ceremony} on.close={@asking = none}/>
    :arrival => <Arrival ceremony={ceremony} on.close={@asking = none}/>
    :trouble => <DamageOrLoss ceremony={ceremony} on.close={@asking = none}/>
    :recess => <ReportDialog
      title="Call a recess?"
      ceremony={ceremony}
      report={:recess}
      on.close={@asking = none}
    >
      <p>"Everything is sealed before the break, and checked again after it."</p>
    </ReportDialog>
    :call_off => <ReportDialog
      title="Call the ceremony off?"
      ceremony={ceremony}
      report={:call_off}
      on.close={@asking = none}
    >
      <p>"Everything is sealed and the table is cleared. You keep the record."</p>
    </ReportDialog>
  }
}

view Departure(ceremony: Ceremony, on.close) {
  var name = ""
  var took_cards = false

  live room = ceremony.room
  live held = @room.found_at(:held_by(@name)).map(id => @room.item(id).name)
  live report: Report? = if @name.is_empty() { none } else { :left(@name, @took_cards) }

  <ReportDialog
    title="Someone has left the room"
    ceremony={ceremony}
    report={@report}
    on.close={on.close()}
  >
    <label>
      "Who left?"
      <select value={edit @name} on.change={@took_cards = false}>
        <option value="">"Choose…"</option>
        for person in @room.people if person.is_present {
          <option value={person.name}>
            "{person.name} ({standing(@room, person).lower_ascii()})"
          </option>
        }
      </select>
    </label>
    if not @held.is_empty() {
      <fieldset>
        <legend>"What became of {listed(@held)}?"</legend>
        <label>
          <input
            type="radio"
            name="cards"
            checked={not @took_cards}
            on.change={@took_cards = false}
          />
          "Left on the table"
        </label>
        <label>
          <input type="radio" name="cards" checked={@took_cards} on.change={@took_cards = true}/>
          "Taken out of the room"
        </label>
      </fieldset>
    }
  </ReportDialog>
}

view Arrival(ceremony: Ceremony, on.close) {
  var returning = ""
  var newcomer = ""
  var role = if ceremony.lacks_witnesses() { Role.witness } else { Role.deputy }

  live away = ceremony.room.people.filter(person => not person.is_present)
  live is_known = ceremony.room.knows(@newcomer)
  live report: Report? = if not @returning.is_empty() {
    :returned(@returning)
  } else if is_nameless(@newcomer) or @is_known {
    none
  } else {
    :joined(@newcomer.trim(), @role)
  }

  <ReportDialog
    title="Someone has arrived"
    ceremony={ceremony}
    report={@report}
    on.close={on.close()}
  >
    if not @away.is_empty() {
      <label>
        "Who arrived?"
        <select value={edit @returning}>
          <option value="">"Someone new"</option>
          for person in @away { <option value={person.name}>{person.name}</option> }
        </select>
      </label>
    }
    if @returning.is_empty() {
      <label>"Their name" <input autocomplete="off" value={edit @newcomer}/></label>
      if @is_known {
        <p class="alert danger" role="alert">"Someone in this ceremony already has that name."</p>
      }
      <label>
        "Joining as"
        <select value={edit @role}>
          for choice in [Role.deputy, Role.witness] {
            <option value={choice.name}>{choice.label}</option>
          }
        </select>
      </label>
    }
  </ReportDialog>
}

view DamageOrLoss(ceremony: Ceremony, on.close) {
  var name = ""
  var trouble: Trouble? = none
  var note = ""

  live room = ceremony.room
  live candidates = @room.ids().filter(id => not troubles_offered(@room, id).is_empty())
  live chosen = @candidates.first_where(id => @room.item(id).name == @name)
  live offered = @chosen.map(id => troubles_offered(@room, id)) else []
  live report: Report? = match (@chosen, @trouble) {
    (some(id), some(what)) if @offered.has(what) => :trouble(id, what, @note.trim())
    else => none
  }

  <ReportDialog
    title="Report damage or loss"
    ceremony={ceremony}
    report={@report}
    on.close={on.close()}
  >
    <label>
      "Which object?"
      <select value={edit @name} on.change={@trouble = none}>
        <option value="">"Choose…"</option>
        for id in @candidates {
          item = @room.item(id)
          <option value={item.name}>
            if @room.missing.has(id) { "{item.name} (missing)" } else { {item.name} }
          </option>
        }
      </select>
    </label>
    if not @offered.is_empty() {
      <fieldset>
        <legend>"What has happened to it?"</legend>
        for choice in @offered {
          <label>
            <input
              type="radio"
              name="trouble"
              checked={@trouble == choice}
              on.change={@trouble = choice}
            />
            {choice.label}
          </label>
        }
      </fieldset>
    }
    <label>"Note for the minutes (optional)" <input autocomplete="off" value={edit @note}/></label>
  </ReportDialog>
}

// `report` is none until the fields say enough.
view ReportDialog(title: Str, ceremony: Ceremony, report: Report?, children: view(), on.close) {
  fn submit() {
    if not session.record(:report(report else return)) {
      toasts.show("That couldn't be put on the record.", kind: :error)
    }

    on.close()
  }

  <dialog.Dialog aria-label={title} on.close={on.close()}>
    <h2>{title}</h2>
    <form on.submit={submit()}>
      children()
      if report is some(what) {
        <DetourPreview ceremony={ceremony} action={:report(what)}/>
      }
      <footer>
        <button type="button" on.click={on.close()}>"Cancel"</button>
        <button class="primary" disabled={report is none}>"Put it on the record"</button>
      </footer>
    </form>
  </dialog.Dialog>
}
