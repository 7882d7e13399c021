// The lists and counts that make up the planner's form.
import icons { Icon }
import ../rules/draft { CustodianRow, EquipmentRow }
import ../rules/plan { card_name }
import ./seal_input { SealInput }

pub view Custodians(edit rows: List<CustodianRow>) {
  <div class="rows" tabindex="-1">
    for i in 0..@rows.size {
      <div class="entry">
        <label>"Custodian {i + 1}" <input value={edit @rows[i].name}/></label>
        <SealInput label="Seal on {card_name(i)}" text={edit @rows[i].seal}/>
        <Remove
          label="Custodian {i + 1}"
          is_needed={@rows.size <= 2}
          on.remove={_ = @rows.remove(i)}
        />
      </div>
    }
    <Add label="Add a custodian" on.add={@rows.push(CustodianRow {})}/>
  </div>
}

pub view EquipmentList(edit rows: List<EquipmentRow>) {
  <div class="rows" tabindex="-1">
    for i in 0..@rows.size {
      <div class="entry">
        <label>"Equipment {i + 1}" <input value={edit @rows[i].name}/></label>
        <SealInput label="Its seal" text={edit @rows[i].seal}/>
        <SealInput label="Spare's seal, if any" text={edit @rows[i].spare_seal}/>
        <Remove label="Equipment {i + 1}" is_needed={i == 0} on.remove={_ = @rows.remove(i)}/>
      </div>
    }
    <Add label="Add equipment" on.add={@rows.push(EquipmentRow {})}/>
  </div>
}

pub view Rows(label: Str, adding: Str, least: Int, edit rows: List<Text>, are_seals: Bool = false) {
  <div class="rows" tabindex="-1">
    for i in 0..@rows.size {
      <div class="entry">
        if are_seals {
          <SealInput label="{label} {i + 1}" text={edit @rows[i]}/>
        } else {
          <label>"{label} {i + 1}" <input value={edit @rows[i]}/></label>
        }
        <Remove
          label="{label} {i + 1}"
          is_needed={@rows.size <= least}
          on.remove={_ = @rows.remove(i)}
        />
      </div>
    }
    <Add label={adding} on.add={@rows.push("")}/>
  </div>
}

// A count that's now too high stays on offer, since lowering it is the planner's decision.
pub view Count(label: Str, least: Int, most: Int, edit count: Int) {
  <label class="count">
    {label}
    <select value={edit @count}>
      for n in least..=max(most, @count) { <option value="{n}">"{n} of {most}"</option> }
    </select>
  </label>
}

view Add(label: Str, on.add) {
  <button class="small add" on.click={on.add()}><Icon name={icons.plus}/>{label}</button>
}

view Remove(label: Str, is_needed: Bool, on.remove) {
  <button
    class="ghost icon"
    aria-label="Remove {label}"
    disabled={is_needed}
    on.click={on.remove()}
  >
    <Icon name={icons.x}/>
  </button>
}
