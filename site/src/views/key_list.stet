import ../state/studio
import ./swatch { Swatch }

pub view KeyList() {
  live entries = studio.made.sheet.key()

  <section>
    <h2>"Key"</h2>
    if @entries.is_empty() {
      <p class="muted">"Each region gets a number once it's raised."</p>
    }
    <ol id="key">
      for entry in @entries key entry.region {
        <li>
          <strong>"{entry.number}"</strong>
          <Swatch texture={studio.made.texture(entry.region)}/>
          <span>{studio.current.title_of(entry.region)}</span>
        </li>
      }
    </ol>
  </section>
}
