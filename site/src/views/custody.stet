import browser
import icons { Icon }
import locale
import extra/data_table
import ../rules/ceremony { Ceremony }
import ../words/histories { History, as_csv, histories }
import ./timeline { Timeline }

pub view Custody(ceremony: Ceremony) {
  var chosen = "Card 1"

  live all = histories(ceremony)

  // Excel garbles accents unless the file begins with a byte-order mark.
  fn download_csv() {
    is_rehearsal = ceremony.plan.is_rehearsal
    name = if is_rehearsal { "rehearsal-custody.csv" } else { "custody.csv" }
    Files.download(File(["\u{feff}" + as_csv(@all, is_rehearsal)], name))
  }

  <div class="custody">
    <section class="paper">
      <header>
        <hgroup>
          <h2>"Chain of custody"</h2>
          <p>
            "Each line is one object, from the first step to the latest. Pick one to read its history."
          </p>
        </hgroup>
        <button on.click={download_csv()}>
          <Icon name={icons.download}/>"Download all as CSV"
        </button>
      </header>
      <Timeline ceremony={ceremony} chosen={edit @chosen}/>
    </section>
    <section class="paper">
      <header>
        <h2>"History of {@chosen}"</h2>
        <select aria-label="Object or bag" value={edit @chosen}>
          for index, history in @all key index {
            <option value={history.name}>{history.name}</option>
          }
        </select>
      </header>
      for index, history in @all if history.name == @chosen key index {
        <HistoryTable history={history}/>
      }
    </section>
  </div>
}

pub view HistoryTable(history: History) {
  live columns = [
    data_table.column("cause", "What happened", sortable: false, cell_class: "wrap"),
    data_table.column("at", "Time", sortable: false, cell_class: "wrap"),
    data_table.column("place", "Where", sortable: false, cell_class: "wrap"),
    data_table.column("state", "State", sortable: false, cell_class: "wrap"),
    data_table.column("signers", "Confirmed by", sortable: false, cell_class: "wrap"),
  ]
  live table =
    data_table.table(history.changes, change => "{change.moment}", @columns, is_paged: false)

  <data_table.Table table={@table} label="History of {history.name}">
    view cell(change, field) {
      match field {
        "cause" if change.step is some(step) => "{step}. {change.cause}"
        "at" => if change.at is some(at) { {locale.date_time(at, time_style: :medium)} }
        else => "{@table.cell_text(change, field)}"
      }
    }
  </data_table.Table>
}
