import icons { Drawing, Icon }
import ../rules/record { Record }
import ../rules/rehearsal { sample_plan }
import ../rules/seals { Seal }
import ../session
import ./record_files { OpenRecord }
import ./thing { Thing }

pub view Welcome(on.plan) {
  <main>
    <div class="hero dark">
      <div class="pitch">
        <p class="eyebrow"><Icon name={icons.stamp}/>"For election key ceremonies"</p>
        <h1>"Witnessed Ceremony Script"</h1>
        <p class="lede">
          "Read it aloud, one step at a time. It follows every sealed bag, card and custodian, and "
          "when something goes wrong, it writes the detour."
        </p>
        <div class="row">
          <button class="try" on.click={session.open(Record(sample_plan))}>
            "Try a rehearsal"
          </button>
          <button on.click={on.plan()}>"Plan a ceremony"</button>
          <OpenRecord/>
        </div>
      </div>
      <StillLife/>
    </div>
    <ul class="promises">
      <Promise icon={icons.map_pin} title="One place for everything">
        "Each object has exactly one holder or container, and a history to show for it."
      </Promise>
      <Promise icon={icons.users} title="Nobody acts alone">
        "No step gives one person enough cards to open the count, even one after another."
      </Promise>
      <Promise icon={icons.scissors} title="A seal is used once">
        "When a bag is cut open, its number is retired for good."
      </Promise>
      <Promise icon={icons.eye} title="Every step is seen">
        "Nothing can be ticked until its witnesses have confirmed it."
      </Promise>
    </ul>
    <p class="privacy">"This page never sees a key, and what you type stays in this browser."</p>
  </main>
}

view Promise(icon: Drawing, title: Str, children: view()) {
  <li><Icon name={icon}/><h2>{title}</h2><p>children()</p></li>
}

view StillLife() {
  <div class="still-life" aria-hidden="true">
    <div class="bags">
      <div><Thing name="Key machine" shape={:machine} seal={Seal(40117)}/></div>
      <div><Thing name="Card 1" shape={:written_card} seal={Seal(70001)}/></div>
      <div><Thing name="Card 2" shape={:blank_card} seal={Seal(51592)} mark={:struck}/></div>
    </div>
    <p class="slip">
      <small>"Detour · Read aloud"</small>
      "“Please stop. The seal on Card 2 reads 51592, and the record says 51529.”"
    </p>
  </div>
}
