// Taking a ceremony's record out of the browser, and bringing one in.
import browser
import icons { Icon }
import json
import uploads
import widgets/dialog
import widgets/menus
import widgets/toasts
import ../rules/barred { Barred }
import ../rules/ceremony { Ceremony }
import ../rules/plan { Plan }
import ../rules/record { Record }
import ../session
import ../words/barring { barring }

const file_name = "ceremony-record.json"

pub fn download(record: Record) { Files.download(File([json.encode(record)], file_name)) }

pub action put_away() {
  skip if running

  ceremony = copy session.ceremony else return
  if ceremony.plan.is_rehearsal {
    await end_rehearsal(ceremony.plan)
  } else {
    await file_away(ceremony)
  }
}

fn end_rehearsal(plan: Plan) {
  is_sure = await dialog.confirm(
    "End this rehearsal?",
    detail: "Its record is thrown away.",
    accept: "End it",
  )

  if not is_sure { return }

  // The cast may have played on while the question was up.
  latest = Record.of(session.ceremony else return)
  if latest.plan != plan or not session.forget(latest) { say_kept() }
}

// The page can't tell whether a download was blocked or canceled, so the chair has to look.
fn file_away(ceremony: Ceremony) {
  record = Record.of(ceremony)
  download(record)
  is_sure = await dialog.confirm(
    "Put this ceremony away?",
    detail: "First see that {file_name} has been saved, since that will be the only copy. Open it to carry on. "
      + barring(Barred.of(ceremony)),
    accept: "It's saved, so remove it",
    is_destructive: true,
  )

  if is_sure and not session.forget(record) { say_kept() }
}

fn say_kept() {
  toasts.show("The ceremony has changed in another tab, so it's been kept.", kind: :error)
}

action open_file(file: File) {
  skip if running

  text = (await Files.read_text(file)) else ""
  record = json.try_decode<Record>(text)
    else return toasts.show("That file isn't the record of a ceremony.", kind: :error)
  if record.replay() is none {
    return toasts.show(
      "That record breaks the ceremony's rules. It may have been altered.",
      kind: :error,
    )
  }

  session.open(record)
}

pub view RecordMenu(ceremony: Ceremony) {
  <menus.Menu class="ghost icon" aria-label="More">
    view label() { <Icon name={icons.ellipsis}/> }
    <menus.MenuItem on.click={download(Record.of(ceremony))}>"Download the record"</menus.MenuItem>
    <menus.MenuItem on.click={put_away()}>
      if ceremony.plan.is_rehearsal { "End the rehearsal…" } else { "Put the ceremony away…" }
    </menus.MenuItem>
  </menus.Menu>
}

pub view OpenRecord() {
  <uploads.FileButton
    accept=".json"
    multiple={false}
    on.files={for file in value { open_file(file) }}
  >
    "Open a record"
  </uploads.FileButton>
}

pub view UnsavedWarning(ceremony: Ceremony) {
  <div class="alert danger" role="alert">
    <Icon name={icons.triangle_alert}/>
    <span>
      <b>"Not saved. "</b>
      "This browser couldn't keep the latest changes. They'll be lost if the page is reloaded or closed."
    </span>
    <button on.click={download(Record.of(ceremony))}>"Download the record"</button>
  </div>
}

pub view UnreadableSaveNotice() {
  <p class="alert danger" role="alert">
    <span>
      "The ceremony that was saved in this browser can't be played back, and starting another will replace it. "
      <button
        class="link"
        on.click={Files.download(File([session.saved_text()], "damaged-record.json"))}
      >
        "Download what was saved"
      </button>
    </span>
  </p>
}
