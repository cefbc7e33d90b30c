// The parts that the lists of regions and of details share.
import icons { Icon }
import widgets/toasts
import ../rules/details { max_details }
import ../rules/grid { max_regions }

pub table Kind | label: Str | verb: Str | limit: Int  | list_id: Literal | name_id: Literal {
  region       | "Region"   | "Paint"   | max_regions | "regions"        | "region-name"
  detail       | "Detail"   | "Draw"    | max_details | "details"        | "detail-name"
}

// The children are its rows, of which there are `count`.
pub view Roster(kind: Kind, introduction: Str, count: Int, children: view(), on.add) {
  live is_full = count >= kind.limit

  fn add() {
    on.add()
    Window.focus(kind.name_id)
  }

  <section class="stack">
    <p class="muted">{introduction}</p>
    <ul id={kind.list_id} tabindex="-1">children()</ul>
    <button disabled={@is_full} on.click={add()}>
      <Icon name={icons.plus}/>"Add a {kind.name}"
    </button>
    if @is_full {
      <small>"A picture can have up to {kind.limit} {kind.name}s."</small>
    }
  </section>
}

// The `summary` is on the button that selects it, and the `editor` is below that while it's
// selected.
pub view Row(
  kind: Kind,
  title: Str,
  is_selected: Bool,
  summary: view(),
  editor: view(),
  on.select,
) {
  <li class.selected={is_selected}>
    <button
      class="plain choose {kind.name}"
      aria-label="{kind.verb} {title}"
      aria-pressed={is_selected}
      on.click={on.select()}
    >
      summary()
    </button>
    if is_selected { <div class="editor">editor()</div> }
  </li>
}

pub view NameField(kind: Kind, id: Int, name: Str, on.rename: Text) {
  <label>
    "Name"
    <input
      id={kind.name_id}
      maxlength="60"
      placeholder="{kind.label} {id}"
      value={name}
      on.input={on.rename(value)}
    />
  </label>
}

pub view RemoveButton(kind: Kind, title: Str, on.remove) {
  fn remove() {
    on.remove()
    toasts.show("{title} was removed. Undo brings it back.")
  }

  <button
    class="icon ghost"
    aria-label="Remove {title}"
    data-tip="Remove this {kind.name}"
    on.click={remove()}
  >
    <Icon name={icons.trash_2}/>
  </button>
}
