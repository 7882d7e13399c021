// The frame round an open ceremony.
import icons { Icon }
import widgets/tabs
import ../rules/ceremony { Ceremony }
import ../session
import ./custody { Custody }
import ./record_files { RecordMenu, UnsavedWarning }
import ./stage { Stage }
import ./transcript { Transcript }

pub table Sheet | label: Str {
  script        | "Script"
  custody       | "Custody"
  minutes       | "Minutes"
}

pub view Desk(ceremony: Ceremony) {
  var sheet = Sheet.script

  <header class="masthead">
    <h1>
      <Icon name={icons.stamp}/>
      <span class="title">{ceremony.plan.title}</span>
      if ceremony.plan.is_rehearsal { <span class="badge warning">"Rehearsal"</span> }
    </h1>
    <div class="sheets">
      <tabs.Tabs
        id="sheets"
        aria-label="Views"
        items={Sheet.all}
        selected={@sheet}
        on.select={@sheet = value}
      >
        view label(tab) { {tab.label} }
      </tabs.Tabs>
    </div>
    <RecordMenu ceremony={ceremony}/>
  </header>
  if session.is_unsaved {
    <div class="unsaved"><UnsavedWarning ceremony={ceremony}/></div>
  }
  <main>
    <tabs.Panel id="sheets" class="panel">
      // The script is only hidden, so that a glance at the records doesn't undo a half-ticked step.
      <div hidden={@sheet != :script}><Stage ceremony={ceremony} on.show={@sheet = value}/></div>
      if @sheet == :custody { <Custody ceremony={ceremony}/> }
      if @sheet == :minutes { <Transcript ceremony={ceremony}/> }
    </tabs.Panel>
  </main>
}
