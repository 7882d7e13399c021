import site
import widgets/dialog
import widgets/toasts
import ./session
import ./views/desk { Desk }
import ./views/planner { Planner }
import ./views/record_files { UnreadableSaveNotice }
import ./views/welcome { Welcome }

const config = site.Config { base: "./" }

claim before session.forget(record) {
  dialog.confirm returned true
    and (record.plan.is_rehearsal or record_files.download(record) called)
}

// Nobody is asked to give up a record until they've had the chance to see that its file arrived.
claim before dialog.confirm(_, _, _, _, is_destructive) {
  if is_destructive { Files.download called }
}

view Page() {
  var is_planning = false

  if session.is_save_unreadable { <UnreadableSaveNotice/> }
  if session.ceremony is some(ceremony) {
    // Nothing that was marked or typed for one ceremony carries over to another.
    <Desk key={ceremony.plan} ceremony={ceremony}/>
  } else if @is_planning {
    <Planner on.back={@is_planning = false}/>
  } else {
    <Welcome on.plan={@is_planning = true}/>
  }
  <dialog.ConfirmDialog/>
  <toasts.ToastList/>
}
