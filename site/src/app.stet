import widgets/toasts
import ./session
import ./views/desk { Desk }
import ./views/welcome { Welcome }

view Page() {
  if session.ceremony is some(ceremony) { <Desk ceremony={ceremony}/> } else { <Welcome/> }
  <toasts.ToastList/>
}
