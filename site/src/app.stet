import widgets/dialog
import widgets/toasts
import widgets/tooltips
import ./state/commands
import ./views/checks { Checks }
import ./views/key_list { KeyList }
import ./views/side_panel { SidePanel }
import ./views/top_bar { TopBar }
import ./views/workbench { Workbench }

view Page() {
  <div class="studio" on.keydown={commands.press(event)}>
    <TopBar/>
    <aside><SidePanel/></aside>
    <main>
      <Workbench/>
      <div class="findings"><Checks/><KeyList/></div>
    </main>
    <dialog.ConfirmDialog/>
    <toasts.ToastList/>
    <tooltips.Tooltips/>
  </div>
}
