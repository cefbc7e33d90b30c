// Where the educator says what her readers can feel.
import icons { Icon }
import ../rules/grid { in_millimeters }
import ../rules/lettering { Lettering }
import ../rules/textures { Texture }
import ../state/studio
import ./swatch { Swatch }

live readers = studio.current.readers

pub view ReadersPanel() {
  <section class="stack">
    <label>
      <span class="measure">
        "Smallest feature" <span id="feature">{in_millimeters(@readers.feature)}</span>
      </span>
      <input
        type="range"
        min="2"
        max="8"
        aria-label="Smallest feature"
        aria-valuetext={in_millimeters(@readers.feature)}
        value={@readers.feature}
        on.input={studio.change(it => it.readers.feature = value, field: "feature")}
      />
      <small>"Anything narrower is smoothed away."</small>
    </label>
    <label>
      <span class="measure">
        "Smallest gap" <span id="gap">{in_millimeters(@readers.gap)}</span>
      </span>
      <input
        type="range"
        min="1"
        max="6"
        aria-label="Smallest gap"
        aria-valuetext={in_millimeters(@readers.gap)}
        value={@readers.gap}
        on.input={studio.change(it => it.readers.gap = value, field: "gap")}
      />
      <small>"At least this much smooth paper parts any two regions."</small>
    </label>
    <label>
      "Labels"
      <select
        value={@readers.lettering}
        on.change={studio.change(it => it.readers.lettering = value)}
      >
        for style in Lettering.all { <option value={style.name}>{style.label}</option> }
      </select>
    </label>
    <h2>"Textures that feel alike"</h2>
    <PairPicker/>
    <Pairs/>
  </section>
}

fn mark(a: Texture, b: Texture, is_alike: Bool) {
  if @readers.likeness.are_alike(a, b) == is_alike { return }
  studio.change(it => it.readers.likeness.mark(a, b, is_alike))
}

view PairPicker() {
  var first: Texture? = none

  fn pick(texture: Texture) {
    if @first.take() is some(other) { mark(other, texture, true) } else { @first = texture }
  }

  <small role="status">
    if @first is some(first) {
      "Now pick the one that feels like {first.label}."
    } else {
      "Pick two that your readers mix up."
    }
  </small>
  <div class="textures" role="group" aria-label="Textures">
    for texture in Texture.all {
      <button class="plain" aria-pressed={@first == texture} on.click={pick(texture)}>
        <Swatch texture={texture}/>{texture.label}
      </button>
    }
  </div>
}

view Pairs() {
  live pairs = @readers.likeness.listed()

  if @pairs.is_empty() { <small>"No textures are marked as alike."</small> }
  <ul id="pairs" tabindex="-1">
    for pair in @pairs key pair {
      (a, b) = pair
      <li>
        <Swatch texture={a}/><Swatch texture={b}/>
        <span>"{a.label} and {b.label}"</span>
        <button
          class="icon ghost small"
          aria-label="Unmark {a.label} and {b.label}"
          on.click={mark(a, b, false)}
        >
          <Icon name={icons.x}/>
        </button>
      </li>
    }
  </ul>
}
