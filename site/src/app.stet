import widgets/toasts
import widgets/tooltips
import ./views/regions_panel { RegionsPanel }
import ./views/top_bar { TopBar }
import ./views/workbench { Workbench }

view Page() {
  <div class="studio">
    <TopBar/>
    <aside><RegionsPanel/></aside>
    <main><Workbench/></main>
    <toasts.ToastList/>
    <tooltips.Tooltips/>
  </div>
}
