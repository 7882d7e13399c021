// Taking a ceremony's record out of the browser, and bringing one in.
import browser
import icons { Icon }
import json
import uploads
import widgets/dialog
import widgets/menus
import widgets/toasts
import ../rules/ceremony { Record }
import ../session

fn download_record() {
  ceremony = session.ceremony else return
  Files.download(File([json.encode(ceremony.to_record())], "ceremony-record.json"))
}

pub action put_away() {
  skip if running

  is_real = session.ceremony?.plan.is_rehearsal == false
  is_sure = if is_real {
    await dialog.confirm(
      "Put this ceremony away?",
      detail: "Its record is downloaded, and removed from this browser. Open that file to carry on.",
      accept: "Download and remove",
      is_destructive: true,
    )
  } else {
    await dialog.confirm(
      "End this rehearsal?",
      detail: "Its record is thrown away.",
      accept: "End it",
    )
  }

  if not is_sure { return }

  // Another tab may have begun a real ceremony while the question was up.
  if session.ceremony?.plan.is_rehearsal == false { download_record() }
  session.forget()
}

action open_file(file: File) {
  skip if running

  text = (await Files.read_text(file)) else ""
  record = json.try_decode<Record>(text)
    else return toasts.show("That file isn't the record of a ceremony.", kind: :error)
  if record.replay() is none {
    return toasts.show(
      "That record breaks the ceremony's rules. It may have been altered.",
      kind: :error,
    )
  }

  session.open(record)
}

pub view RecordMenu(is_rehearsal: Bool) {
  <menus.Menu class="ghost icon" aria-label="More">
    view label() { <Icon name={icons.ellipsis}/> }
    <menus.MenuItem on.click={download_record()}>"Download the record"</menus.MenuItem>
    <menus.MenuItem on.click={put_away()}>
      if is_rehearsal { "End the rehearsal…" } else { "Put the ceremony away…" }
    </menus.MenuItem>
  </menus.Menu>
}

pub view OpenRecord() {
  <uploads.FileButton
    accept=".json"
    multiple={false}
    on.files={for file in value { open_file(file) }}
  >
    "Open a record"
  </uploads.FileButton>
}

pub view DamageNotice() {
  <p class="alert danger" role="alert">
    <span>
      "The ceremony that was saved in this browser can't be played back, and starting another will replace it. "
      <button
        class="link"
        on.click={Files.download(File([session.saved_text()], "damaged-record.json"))}
      >
        "Download what was saved"
      </button>
    </span>
  </p>
}
