import widgets/toasts
import widgets/tooltips
import ./views/easel { Easel }
import ./views/preview { Preview }
import ./views/regions_panel { RegionsPanel }
import ./views/top_bar { TopBar }

view Page() {
  <div class="studio">
    <TopBar/>
    <aside><RegionsPanel/></aside>
    <main><div class="columns"><Easel/><Preview is_embossed={true}/></div></main>
    <toasts.ToastList/>
    <tooltips.Tooltips/>
  </div>
}
