// The step that's being read aloud, with all that it takes to tick it.
import icons { Icon }
import widgets/dialog
import widgets/toasts
import ../rules/ceremony { Action, Ceremony, Tick, quorum_for }
import ../rules/ledger { Name }
import ../rules/script { Cue }
import ../rules/seals { is_same_seal, read_seal }
import ../session
import ../words/lines { line_for }
import ./direction { left_to_right }
import ./preview { DetourPreview }
import ./seal_fields { SealFields, Typed }
import ./signers { Signers, waiting_for }
import ./stand_ins { PropBag }

pub view Prompter(ceremony: Ceremony, cue: Cue, is_watched: Bool) {
  // While a rehearsal plays itself, the focus stays on its Pause button.
  var takes_focus = not is_watched

  live line = line_for(ceremony.plan, ceremony.room, cue.step)

  <article class="prompter paper" class.detour={cue.part == :detour}>
    <header>
      <p class="eyebrow">"Step {ceremony.steps_done() + 1} · {cue.part.title}"</p>
      <h2 tabindex="-1" autofocus={@takes_focus}>{@line.title}</h2>
    </header>
    <div class="reading">
      <p class="eyebrow"><Icon name={icons.speech}/>"Read aloud"</p>
      <blockquote>{left_to_right(@line.speech)}</blockquote>
      if not @line.aside.is_empty() { <p class="aside">{@line.aside}</p> }
    </div>
    if ceremony.lacks_witnesses() {
      <Hold advice="An observer can be signed in as a witness.">
        "There are too few witnesses in the room to tick any step."
      </Hold>
    } else if cue.step is :await_deputy(_) {
      <Hold>"There's nobody in the room who may take this card."</Hold>
    } else {
      <TickForm ceremony={ceremony} cue={cue}/>
    }
  </article>
}

view Hold(advice: Str = "", children: view()) {
  <p class="hold alert warning">
    <Icon name={icons.circle_pause}/>
    <span><b>"On hold. "</b>children()" Press “Someone arrived” when that changes. {advice}"</span>
  </p>
}

view TickForm(ceremony: Ceremony, cue: Cue) {
  var signers: List<Name> = []
  var typed = Typed {}
  var has_tried = false
  var is_doubting = false

  live quorum = quorum_for(ceremony.plan, ceremony.room, cue.step)
  live is_witnessed = @quorum.is_met(ceremony.room.people, @signers)
  live problem = @typed.problem(ceremony, session.barred, cue.step)
  live tick = Tick { step: cue.step, signers: @signers, number: read_seal(@typed.number) }

  fn submit() {
    @has_tried = true
    if @problem is not none { return }
    @is_doubting =
      cue.step is :check_seal(id) and not is_same_seal(ceremony.room.item(id).seal, @tick.number)
    if not @is_doubting { record() }
  }

  fn record() {
    if not session.record(:tick(@tick)) {
      toasts.show("That step couldn't be ticked.", kind: :error)
    }
  }

  <form on.submit={submit()}>
    <SealFields ceremony={ceremony} step={cue.step} typed={edit @typed}/>
    if ceremony.plan.is_rehearsal {
      <PropBag ceremony={ceremony} step={cue.step} typed={edit @typed}/>
    }
    if @has_tried and @problem is some(problem) {
      <p class="alert danger" role="alert">{problem}</p>
    }
    <Signers people={ceremony.room.people} quorum={@quorum} signers={edit @signers}/>
    <div class="ticking">
      <button class="primary" disabled={not @is_witnessed}>
        <Icon name={icons.check}/>"Tick this step"
      </button>
      <p class="waiting" role="status">
        {waiting_for(@quorum.without(ceremony.room.people, @signers))}
      </p>
    </div>
  </form>
  if @is_doubting {
    <WrongSeal
      ceremony={ceremony}
      tick={@tick}
      on.confirm={record()}
      on.close={@is_doubting = false}
    />
  }
}

// A slip of the tongue or of a finger shouldn't cost a card, so the bag gets a second reading.
view WrongSeal(ceremony: Ceremony, tick: Tick, on.confirm, on.close) {
  live finding = Action.tick(tick)

  reading = tick.number else return

  <dialog.AlertDialog aria-labelledby="wrong-seal" on.close={on.close()}>
    <h2 id="wrong-seal">"{reading} isn't the number on record"</h2>
    <p>"Have the bag read once more. If it really says {reading}, it can't be trusted."</p>
    <DetourPreview ceremony={ceremony} action={@finding}/>
    <footer>
      <button autofocus on.click={on.close()}>"Read it again"</button>
      <button class="danger" on.click={on.confirm()}>"The seal is wrong"</button>
    </footer>
  </dialog.AlertDialog>
}
