// Where the educator orders the tour, and adds her own words to it.
import extra/sortable { Sortable }
import ../state/studio

live caption = studio.current.caption

pub view TourPanel() {
  <section class="stack">
    <label>
      "Title"
      <input
        maxlength="60"
        placeholder="Untitled"
        value={@caption.title}
        on.input={studio.change(it => it.caption.title = copy value, field: "title")}
      />
    </label>
    <label>
      "Artist and date"
      <input
        value={@caption.artist}
        on.input={studio.change(it => it.caption.artist = copy value, field: "artist")}
      />
    </label>
    <label>
      "Introduction"
      <textarea
        value={@caption.introduction}
        on.input={studio.change(it => it.caption.introduction = copy value, field: "introduction")}
      ></textarea>
    </label>
    <h2>"Stops"</h2>
    <small class="muted">
      "Drag them into order, and the labels follow. Directions are added when you export."
    </small>
    <Sortable
      items={studio.current.regions}
      id={region => region.id}
      name={region => region.title()}
      label="Stops"
      by_handle_only
      on.move={studio.change(it => it.move_region(value.id, value.to.index))}
    >
      view row(region) {
        <Stop
          number={studio.made.sheet.number_of(region.id)}
          title={region.title()}
          story={region.story}
          on.write={studio.change_region(region.id, it => it.story = copy value, "story")}
        />
      }
    </Sortable>
    if not studio.current.details.is_empty() {
      <h2>"Then the details"</h2>
      <small class="muted">"These stops come after the regions, and have no numbers."</small>
      <Sortable
        items={studio.current.details}
        id={detail => detail.id}
        name={detail => detail.title()}
        label="Stops at details"
        by_handle_only
        on.move={studio.change(it => it.move_detail(value.id, value.to.index))}
      >
        view row(detail) {
          <Stop
            title={detail.title()}
            story={detail.story}
            on.write={studio.change_detail(detail.id, it => it.story = copy value, "story")}
          />
        }
      </Sortable>
    }
  </section>
}

view Stop(title: Str, story: Str, number: Int? = none, on.write: Text) {
  live prefix = number.map(it => "{it}. ") else ""

  <label class="stop">
    <strong>"{@prefix}{title}"</strong>
    <textarea
      aria-label="About {title}"
      placeholder="What should a visitor know?"
      value={story}
      on.input={on.write(value)}
    ></textarea>
  </label>
}
