import icons { Icon }
import ../rules/seals { Seal }
import ../rules/stays { Mark }

pub type Shape = blank_card | written_card | machine | other_equipment

// A picture of a card or a piece of equipment, in its bag if it has a seal.
pub view Thing(
  name: Str,
  shape: Shape,
  seal: Seal?,
  mark: Mark = :good,
  is_subject: Bool = false,
  is_number_hidden: Bool = false,
) {
  <div
    class="thing"
    class.bagged={seal is not none}
    class.struck={mark != :good}
    class.missing={mark == :missing}
    class.subject={is_subject}
  >
    if is_number_hidden {
      <span class="tape">"to be read"</span>
    } else if seal is some(number) {
      <span class="tape digits"><span class="sr-only">"Seal "</span>"{number}"</span>
    } else {
      <span class="tape">"exposed"</span>
    }
    match shape {
      :blank_card => <span class="smart-card"></span>
      :written_card => <span
        class="smart-card written"
        role="img"
        aria-label="Has a share of the key"
      >
        <Icon name={icons.key_round}/>
      </span>
      :machine => <span class="device"><Icon name={icons.laptop}/></span>
      :other_equipment => <span class="device"><Icon name={icons.hard_drive}/></span>
    }
    <span class="name">{name}</span>
    if mark != :good { <span class="stamp">{mark.name}</span> }
  </div>
}
