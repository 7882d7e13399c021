import icons { Icon }
import ../words/outline { Heading, sections }

pub view ScriptList(headings: [Heading], current: Int) {
  task keep_current_in_view {
    restart on current

    // On a narrow screen the list is below the step, which mustn't be scrolled away.
    await next_draw()
    if Window.matches_media("(min-width: 75rem)") { Window.scroll_into_view("current-step") }
  }

  <section class="script" aria-label="The whole script" tabindex="0">
    for section in sections(headings) {
      <div class="part" class.detour={section.part == :detour}>
        <h3 class="eyebrow">
          if section.part == :detour { <Icon name={icons.corner_down_right}/> }
          {section.part.title}
        </h3>
        <ol>
          for heading in section.headings {
            is_current = heading.number == current
            <li
              id={if is_current { "current-step" }}
              aria-current={if is_current { "step" }}
              class.done={heading.number < current}
            >
              <span class="mark">
                if heading.number < current {
                  <Icon name={icons.check} aria-label="Done"/>
                } else {
                  "{heading.number}"
                }
              </span>
              <span class="step-title">{heading.title}</span>
            </li>
          }
        </ol>
      </div>
    }
  </section>
}
