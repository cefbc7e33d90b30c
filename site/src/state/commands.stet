// The keyboard shortcuts.
import widgets/shortcuts { Command }
import ./painting { Tool }
import ./picking
import ./studio

type Order = undo | redo | choose(Tool)

const commands = [
  Command { id: Order.undo, label: "Undo", keys: "mod+z" },
  Command { id: Order.redo, label: "Redo", keys: "mod+shift+z" },
  Command { id: Order.redo, label: "Redo", keys: "mod+y" },
][..]
  + Tool.all.map(tool => Command { id: Order.choose(tool), label: tool.label, keys: tool.shortcut })

var listener = shortcuts.Listener()

pub fn press(event: KeyEvent) {
  if event.key == "Escape" { picking.stop() }
  order = @listener.press(event, commands) else return
  match order {
    // A stroke or a press that's under way is the latest thing to undo.
    :undo if painting.gesture is not none => painting.cancel()
    :undo if picking.press is not none => picking.drop_press()
    :undo => studio.step_back()
    :redo => studio.step_forward()
    :choose(tool) => painting.choose_tool(tool)
  }
}
