import icons { Icon }
import uploads
import widgets/menus
import ../rules/picture { Format }
import ../state/documents { Sample }

pub view FileButtons() {
  <menus.Menu class="ghost">
    view label() { "New" <Icon name={icons.chevron_down}/> }
    for format in Format.all {
      <menus.MenuItem on.click={documents.start_blank(format)}>
        "{format.label} sheet"
      </menus.MenuItem>
    }
    <hr/>
    for sample in Sample.all {
      <menus.MenuItem on.click={documents.start_sample(sample)}>
        "Example: {sample.title}"
      </menus.MenuItem>
    }
  </menus.Menu>
  <uploads.FileButton
    class="ghost"
    accept=".json"
    multiple={false}
    on.files={for file in value { documents.open(file) }}
  >
    "Open"
  </uploads.FileButton>
  <button class="ghost" on.click={documents.save()}>"Save a copy"</button>
}
