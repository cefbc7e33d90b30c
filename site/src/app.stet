import ./state/studio
import ./views/easel { Easel }
import ./views/preview { Preview }

view Page() {
  <main>
    <h1>{studio.picture.caption.heading()}</h1>
    <div class="columns"><Easel/><Preview is_embossed={true}/></div>
  </main>
}
