// The warnings about the master.
import icons { Icon }
import widgets/toasts
import ../rules/grid { RegionId }
import ../rules/repairs
import ../rules/warnings { Warning }
import ../state/studio
import ../words/advice

pub view Checks() {
  <section id="checks" tabindex="-1">
    <h2>"Touch check"</h2>
    if studio.current.regions.is_empty() and studio.current.details.is_empty() {
      <p class="muted">"There's nothing to check until a region is painted."</p>
    } else if studio.made.warnings.is_empty() {
      <p class="note clear">
        <Icon name={icons.circle_check}/>
        "Every region is raised, labeled and unlike its neighbors."
      </p>
    }
    <ul>
      for warning in studio.made.warnings key warning { <Note warning={warning}/> }
    </ul>
  </section>
}

view Note(warning: Warning) {
  <li class="note" class.serious={warning.is_serious()}>
    <Icon name={if warning.is_serious() { icons.octagon_alert } else { icons.triangle_alert }}/>
    <div class="words">
      <strong>{advice.problem(warning, studio.current, studio.made)}</strong>
      <small>{advice.remedy(warning, studio.made)}</small>
    </div>
    if warning is :vanished(id) | :thin(id) and not studio.made.is_under_details(id) {
      <Repairs id={id} can_blend={warning is :thin(_)}/>
    }
  </li>
}

view Repairs(id: RegionId, can_blend: Bool) {
  live name = studio.current.title_of(id)

  <div class="row">
    <button
      class="small"
      aria-label="Thicken {@name}"
      data-tip="Paint it wide enough to feel"
      on.click={thicken(id)}
    >
      "Thicken"
    </button>
    if can_blend {
      <button
        class="small"
        aria-label="Blend away the thin parts of {@name}"
        data-tip="Give the thin parts to the regions round them"
        on.click={blend_away(id)}
      >
        "Blend away"
      </button>
    }
  </div>
}

fn thicken(id: RegionId) {
  before = copy studio.current
  studio.change(it => repairs.thicken(edit it, id))
  if studio.current == before {
    toasts.show("That would wipe out another region. Make room, or repaint it by hand.")
  }
}

fn blend_away(id: RegionId) {
  before = copy studio.current
  studio.change(it => repairs.blend_away(edit it, id))
  if studio.current == before {
    toasts.show("That would wear away parts that can be felt. Thicken it, or repaint it by hand.")
  }
}

// This stays in sight when the warnings themselves are scrolled away.
pub view WarningCount() {
  live count = studio.made.warnings.size

  <span role="status">
    if @count > 0 {
      <button
        id="warning-count"
        class="count"
        class.serious={studio.made.warnings.any(it => it.is_serious())}
        on.click={Window.focus("checks")}
      >
        <Icon name={icons.triangle_alert}/>{@count.with_noun("warning", "warnings")}
      </button>
    }
  </span>
}
