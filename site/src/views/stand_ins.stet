// In a rehearsal, the page stands in for the people and bags that aren't there.
import icons { Icon }
import ../rules/ceremony { Ceremony }
import ../rules/forecast { good_number }
import ../rules/rehearsal { stand_in_tick }
import ../rules/seals { Seal }
import ../rules/steps { Step }
import ../session
import ./seal_fields { Typed }

pub view Autoplay(ceremony: Ceremony, edit is_playing: Bool) {
  live next = stand_in_tick(ceremony)

  task play {
    run while @is_playing

    while @next is some(tick) and session.record(:tick(tick)) { await sleep(1.2s) }
    @is_playing = false
  }

  <div class="autoplay">
    <button disabled={@next is none} on.click={@is_playing = not @is_playing}>
      if @is_playing {
        <Icon name={icons.pause}/>"Pause"
      } else {
        <Icon name={icons.play}/>"Let the cast play"
      }
    </button>
    <p>"Tick the steps yourself, or watch. Then have a custodian walk out."</p>
  </div>
}

pub view PropBag(ceremony: Ceremony, step: Step, edit typed: Typed) {
  number = good_number(ceremony.room, step, avoiding: ceremony.numbers_read()) else return

  <p class="prop">
    "In this rehearsal:"
    if step is :seal(_) {
      <button
        type="button"
        class="link"
        on.click={@typed = Typed { number: "{number}", read_back: "{number}" }}
      >
        "Take a new bag"
      </button>
    } else {
      <button type="button" class="link" on.click={@typed.number = "{number}"}>
        "Hear the right number"
      </button>
      <button type="button" class="link" on.click={@typed.number = misread(number)}>
        "Hear a wrong one"
      </button>
    }
  </p>
}

// A number that's just one out, and that a bag could have.
fn misread(seal: Seal) -> Text {
  if seal.plain_number() is some(number) and number > 1 { return "{number - 1}" }
  printed = seal.printed
  at = printed.bytes.find_last_where(c => c is '1'..='9') else panic("every seal has such a digit")
  "{printed[..at]}{if printed[at] == '1' { '2' } else { Char(printed[at] - 1) }}{printed[at + 1..]}"
}
