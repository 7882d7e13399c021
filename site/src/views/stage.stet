import ../rules/ceremony { Ceremony }
import ../rules/script { next_cue }
import ./prompter { Prompter }

pub view Stage(ceremony: Ceremony) {
  <main class="flow">
    if next_cue(ceremony.room) is some(cue) {
      // Each step starts with nobody's confirmation, and with nothing typed.
      <Prompter key={ceremony.log.size} ceremony={ceremony} cue={cue}/>
    } else {
      <h2>"The ceremony is closed"</h2>
    }
  </main>
}
