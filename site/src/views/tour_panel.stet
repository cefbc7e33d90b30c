// Where the educator orders the tour, and adds her own words to it.
import extra/sortable { Sortable }
import ../rules/details { Detail }
import ../rules/picture { Region }
import ../state/studio

live caption = studio.current.caption

pub view TourPanel() {
  <section class="stack">
    <label>
      "Title"
      <input
        maxlength="60"
        placeholder="Untitled"
        value={@caption.title}
        on.input={studio.change(it => it.caption.title = copy value, field: "title")}
      />
    </label>
    <label>
      "Artist and date"
      <input
        value={@caption.artist}
        on.input={studio.change(it => it.caption.artist = copy value, field: "artist")}
      />
    </label>
    <label>
      "Introduction"
      <textarea
        value={@caption.introduction}
        on.input={studio.change(it => it.caption.introduction = copy value, field: "introduction")}
      ></textarea>
    </label>
    <h2>"Stops"</h2>
    <small class="muted">
      "Drag them into order, and the labels follow. Directions are added when you export."
    </small>
    <Sortable
      items={studio.current.regions}
      id={region => region.id}
      name={region => region.title()}
      label="Stops"
      by_handle_only
      on.move={studio.change(it => it.move_region(value.id, value.to.index))}
    >
      view row(region) { <Stop region={region}/> }
    </Sortable>
    if not studio.current.details.is_empty() {
      <h2>"Then the details"</h2>
      <small class="muted">"These stops come after the regions, and have no numbers."</small>
      <Sortable
        items={studio.current.details}
        id={detail => detail.id}
        name={detail => detail.title()}
        label="Stops at details"
        by_handle_only
        on.move={studio.change(it => it.move_detail(value.id, value.to.index))}
      >
        view row(detail) { <DetailStop detail={detail}/> }
      </Sortable>
    }
  </section>
}

view Stop(region: Region) {
  live number = studio.made.sheet.number_of(region.id).map(it => "{it}. ") else ""

  <label class="stop">
    <strong>"{@number}{region.title()}"</strong>
    <textarea
      aria-label="About {region.title()}"
      placeholder="What should a visitor know?"
      value={region.story}
      on.input={studio.change_region(region.id, it => it.story = copy value, "story")}
    ></textarea>
  </label>
}

view DetailStop(detail: Detail) {
  <label class="stop">
    <strong>{detail.title()}</strong>
    <textarea
      aria-label="About {detail.title()}"
      placeholder="What should a visitor know?"
      value={detail.story}
      on.input={studio.change_detail(detail.id, it => it.story = copy value, "story")}
    ></textarea>
  </label>
}
