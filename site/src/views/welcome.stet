import ../rules/ceremony { Record }
import ../rules/rehearsal { sample_plan }
import ../session

pub view Welcome() {
  <main class="flow">
    <h1>"Witnessed Ceremony Script"</h1>
    <button class="primary" on.click={session.open(Record { plan: sample_plan })}>
      "Try a rehearsal"
    </button>
  </main>
}
