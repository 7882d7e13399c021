import icons { Icon }
import ../rules/draft { Draft, Verdict }
import ../rules/plan { Plan }
import ../rules/record { Record }
import ../saved_draft { saved_draft }
import ../session
import ./plan_fields { Count, Custodians, EquipmentList, Rows }

pub view Planner(on.back) {
  // The fields are tied to a copy, which has to follow other tabs or it would save over their work.
  live saved = saved_draft(on.outside_change: catch_up())
  var draft: Draft = @saved.value

  fn catch_up() { @draft = @saved.value }

  task keep_draft {
    restart on @draft

    if @draft != @saved.value { @saved.set(@draft) }
  }

  <main class="planner">
    <header>
      <button class="ghost" on.click={on.back()}><Icon name={icons.arrow_left}/>"Back"</button>
      <h1 tabindex="-1" autofocus>"Plan a ceremony"</h1>
      <p>"Say who will be there and what's in the safe, and the script is written for you."</p>
    </header>
    <section class="paper">
      <h2>"The occasion"</h2>
      <label>"Election" <input value={edit @draft.title}/></label>
      <label>
        "Chair"
        <input aria-label="Chair" value={edit @draft.chair}/>
        <small>"Reads this page aloud, and is never given a card."</small>
      </label>
    </section>
    <section class="paper">
      <h2>"Custodians and their cards"</h2>
      <p>
        "Each card starts in the safe, in a bag of its own. Copy each seal's number with care: on the day, a bag that doesn't match is set aside."
      </p>
      <Custodians rows={edit @draft.custodians}/>
      <Count
        label="Cards needed to open the count"
        least={2}
        most={@draft.custodians.size}
        count={edit @draft.threshold}
      />
    </section>
    <section class="paper">
      <h2>"Witnesses"</h2>
      <p>"List more than each step needs, and the ceremony can go on if one of them leaves."</p>
      <Rows label="Witness" adding="Add a witness" least={1} rows={edit @draft.witnesses}/>
      <Count
        label="Witnesses needed for each step"
        least={1}
        most={@draft.witnesses.size}
        count={edit @draft.witnesses_needed}
      />
    </section>
    <section class="paper">
      <h2>"Equipment"</h2>
      <p>
        "The first is the machine that makes the key. A wrong seal on something with no spare ends the ceremony."
      </p>
      <EquipmentList rows={edit @draft.equipment}/>
    </section>
    <section class="paper">
      <h2>"In reserve"</h2>
      <p>
        "A deputy takes over from a custodian who leaves, and a spare card replaces one that can't be trusted."
      </p>
      <Rows label="Deputy" adding="Add a deputy" least={0} rows={edit @draft.deputies}/>
      <Rows
        label="Seal on spare card"
        adding="Add a spare card"
        least={0}
        rows={edit @draft.spare_card_seals}
        are_seals={true}
      />
    </section>
    <Readiness verdict={@draft.judge(session.barred)}/>
  </main>
}

view Readiness(verdict: Verdict) {
  fn begin(is_rehearsal: Bool) {
    if verdict is :ready(plan) { session.open(Record(Plan { ..plan, is_rehearsal })) }
  }

  <section class="paper readiness">
    match verdict {
      :ready(_) => {
        <h2>"Ready"</h2>
        <p>"The plan stays in this browser, so you can rehearse it now and begin on the day."</p>
      }
      :unfinished(problems) => {
        <h2>"Still to do"</h2>
        <ul>
          for problem in problems { <li>{problem}</li> }
        </ul>
      }
    }
    <div class="row">
      <button class="primary" disabled={verdict is :unfinished(_)} on.click={begin(false)}>
        "Begin the ceremony"
      </button>
      <button disabled={verdict is :unfinished(_)} on.click={begin(true)}>
        "Rehearse it first"
      </button>
    </div>
  </section>
}
