import site
import widgets/toasts
import ./session
import ./views/desk { Desk }
import ./views/planner { Planner }
import ./views/welcome { Welcome }

const config = site.Config { base: "./" }

view Page() {
  var is_planning = false

  if session.ceremony is some(ceremony) {
    <Desk ceremony={ceremony}/>
  } else if @is_planning {
    <Planner on.back={@is_planning = false}/>
  } else {
    <Welcome on.plan={@is_planning = true}/>
  }
  <toasts.ToastList/>
}
