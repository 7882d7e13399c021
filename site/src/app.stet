import widgets/toasts
import ./session
import ./views/stage { Stage }
import ./views/welcome { Welcome }

view Page() {
  if session.ceremony is some(ceremony) { <Stage ceremony={ceremony}/> } else { <Welcome/> }
  <toasts.ToastList/>
}
