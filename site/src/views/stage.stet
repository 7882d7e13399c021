// The screen from which the ceremony is led.
import ../rules/ceremony { Ceremony }
import ../rules/script { next_cue }
import ../words/outline { outline }
import ./desk { Sheet }
import ./ending { Ending }
import ./mishaps { Mishaps }
import ./prompter { Prompter }
import ./room { Room }
import ./script_list { ScriptList }
import ./stand_ins { Autoplay }

pub view Stage(ceremony: Ceremony, on.show: Sheet) {
  var is_playing = false

  live headings = outline(ceremony)

  <div class="stage">
    <div class="lectern">
      if next_cue(ceremony.room) is some(cue) {
        if ceremony.plan.is_rehearsal {
          <Autoplay ceremony={ceremony} is_playing={edit @is_playing}/>
        }
        // Each step starts with nobody's confirmation, and with nothing typed.
        <Prompter key={ceremony.log.size} ceremony={ceremony} cue={cue} is_watched={@is_playing}/>
        <Mishaps ceremony={ceremony} on.interrupt={@is_playing = false}/>
      } else {
        <Ending ceremony={ceremony} on.show={on.show(value)}/>
      }
    </div>
    <div class="floor"><Room room={ceremony.room}/></div>
    <div class="outline">
      <ScriptList headings={@headings} current={ceremony.steps_done() + 1}/>
    </div>
  </div>
}
