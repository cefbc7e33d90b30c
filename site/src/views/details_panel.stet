// The list of details, where the educator chooses which one to draw.
import icons { Icon }
import widgets/toasts
import ../rules/details { Detail, max_details }
import ../state/studio

pub view DetailsPanel() {
  live is_full = studio.current.details.size >= max_details

  <section class="stack">
    <p class="muted">
      "Eyes, a mouth or a mast can be raised lines and dots, with no label. Draw them with the Line tool, and put them in order under Tour."
    </p>
    <ul id="details" tabindex="-1">
      for detail in studio.current.details { <Row detail={detail}/> }
    </ul>
    <button disabled={@is_full} on.click={add()}><Icon name={icons.plus}/>"Add a detail"</button>
    if @is_full {
      <small>"A picture can have up to {max_details} details."</small>
    }
  </section>
}

fn add() {
  studio.add_detail()
  Window.focus("detail-name")
}

view Row(detail: Detail) {
  live is_selected = studio.selected_detail?.id == detail.id

  <li class.selected={@is_selected}>
    <button
      class="plain choose"
      aria-label="Draw {detail.title()}"
      aria-pressed={@is_selected}
      on.click={studio.select_detail(detail.id)}
    >
      <Icon name={icons.spline}/>
      <strong>{detail.title()}</strong>
    </button>
    if @is_selected { <Editor detail={detail}/> }
  </li>
}

view Editor(detail: Detail) {
  <div class="editor">
    <label>
      "Name"
      <input
        id="detail-name"
        maxlength="60"
        placeholder="Detail {detail.id}"
        value={detail.name}
        on.input={studio.change_detail(detail.id, it => it.name = copy value, "name")}
      />
    </label>
    <button
      class="icon ghost"
      aria-label="Remove {detail.title()}"
      data-tip="Remove this detail"
      on.click={remove(detail)}
    >
      <Icon name={icons.trash_2}/>
    </button>
  </div>
}

fn remove(detail: Detail) {
  studio.change(it => it.remove_detail(detail.id))
  toasts.show("{detail.title()} was removed. Undo brings it back.")
}
