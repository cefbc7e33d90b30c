// Shows the master, the key and the tour as they'll be handed over, to download or print.
import icons { Icon }
import widgets/dialog
import ../drawing/drawing { Drawing }
import ../drawing/key_pages
import ../drawing/svg_file
import ../state/documents { download }
import ../state/studio
import ../words/advice
import ../words/tour
import ./ink { Ink }

pub view ExportDialog(on.close) {
  live key_sheets = key_pages.lay_out(studio.current, studio.made)
  live passages = tour.write(studio.current, studio.made)

  <dialog.Dialog class="export" aria-label="Your master" on.close={on.close()}>
    <div class="heading screen-only">
      <h2>"Your master"</h2>
      <button on.click={download_drawing(studio.master_page, "master")}>
        <Icon name={icons.download}/>"Master (SVG)"
      </button>
      <button on.click={download_key(@key_sheets)}><Icon name={icons.download}/>"Key (SVG)"</button>
      <button on.click={download("tour.txt", "text/plain", tour.as_text(@passages))}>
        <Icon name={icons.download}/>"Tour (text)"
      </button>
      <button class="primary" on.click={Window.print()}>
        <Icon name={icons.printer}/>"Print master and key"
      </button>
      <button class="icon ghost" aria-label="Close" on.click={on.close()}>
        <Icon name={icons.x}/>
      </button>
    </div>
    <OpenWarnings/>
    <div class="contents">
      <div class="pages">
        <Leaf page={studio.master_page} name="master"/>
        for i, page in @key_sheets key i { <Leaf page={page} name="key"/> }
        <p class="muted screen-only">
          "Print at 100% on swell paper, where whatever is black will rise."
        </p>
      </div>
      <article id="tour" class="screen-only">
        for i, passage in @passages key i {
          <h3>{passage.heading}</h3>
          <p>{passage.text}</p>
        }
      </article>
    </div>
  </dialog.Dialog>
}

view OpenWarnings() {
  live problems = advice.before_export(studio.current, studio.made)

  if not @problems.is_empty() {
    <div id="open-warnings" class="alert warning screen-only">
      <div>
        <strong>"Before you print"</strong>
        <ul>
          for i, problem in @problems key i { <li>{problem}</li> }
        </ul>
      </div>
    </div>
  }
}

view Leaf(page: Drawing, name: Literal) {
  live width = page.bounds.right - page.bounds.left

  <div class="leaf" class.level={@width > page.bounds.bottom - page.bounds.top}>
    <svg
      viewBox={drawing.view_box(page.bounds)}
      style.--true-width="{F64(@width) / 10.0}mm"
      role="img"
      aria-label="The {name}"
    >
      <Ink page={page} name={name}/>
    </svg>
  </div>
}

fn download_key(pages: [Drawing]) {
  for i, page in pages {
    download_drawing(page, if pages.size == 1 { "key" } else { "key {i + 1} of {pages.size}" })
  }
}

fn download_drawing(page: Drawing, name: Str) {
  download("{name}.svg", "image/svg+xml", svg_file.write(page, studio.current.caption.heading()))
}
