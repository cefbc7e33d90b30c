// The keyboard shortcuts.
import widgets/shortcuts { Command }
import ./painting { Tool }
import ./studio

type Order = undo | redo | pick(Tool)

const commands = [
  Command { id: Order.undo, label: "Undo", keys: "mod+z" },
  Command { id: Order.redo, label: "Redo", keys: "mod+shift+z" },
  Command { id: Order.redo, label: "Redo", keys: "mod+y" },
][..]
  + Tool.all.map(tool => Command { id: Order.pick(tool), label: tool.label, keys: tool.shortcut })

var listener = shortcuts.Listener()

pub fn press(event: KeyEvent) {
  if event.key == "Escape" { painting.stop_picking() }
  order = @listener.press(event, commands) else return
  match order {
    // In the middle of a stroke, the latest thing to undo is that stroke.
    :undo => if painting.gesture is none { studio.step_back() } else { painting.cancel() }
    :redo => studio.step_forward()
    :pick(tool) => painting.choose_tool(tool)
  }
}
