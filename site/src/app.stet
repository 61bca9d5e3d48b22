import icons { Icon }
import widgets/shortcuts
import widgets/toasts
import ./controller_table { ControllerTable }
import ./curve_panel { CurvePanel }
import ./drag
import ./editor
import ./machine_panel { MachinePanel }
import ./number_field
import ./presses
import ./replay_panel { ReplayPanel }
import ./verdict { Verdict }
import ./warnings

// Nothing is copied or downloaded without the check for overheating and for the ceiling.
claim before Clipboard.write(_) { warnings.warn_if_too_hot called }
claim before Files.download(_) { warnings.warn_if_too_hot called }

type Shortcut = undo | redo | cancel_drag

fn commands() -> List<shortcuts.Command<Shortcut>> {
  [
    shortcuts.Command { id: Shortcut.undo, label: "Undo", keys: "mod+z" },
    shortcuts.Command { id: Shortcut.redo, label: "Redo", keys: "mod+shift+z" },
    shortcuts.Command { id: Shortcut.cancel_drag, label: "Cancel a drag", keys: "escape" },
  ]
}

fn run(shortcut: Shortcut) {
  match shortcut {
    :undo => if number_field.is_text_waiting() {
      number_field.discard_text()
    } else {
      editor.step_back()
    }
    :redo => if not number_field.is_text_waiting() { editor.step_forward() }
    :cancel_drag => drag.cancel()
  }
}

view Page() {
  var listener = shortcuts.Listener()

  // The listener would leave a field's undo to the browser, which knows only of text.
  fn hear(key: KeyEvent) {
    shortcut = @listener.press(KeyEvent { ..key, in_text_field: false }, commands()) else return
    run(shortcut)
  }

  <main on.mount={presses.listen()} on.keydown={hear(event)}>
    <header class="bar full">
      <hgroup>
        <h1>"Quiet Fan Curve"</h1>
        <p>
          "The fan speeds up along the orange curve, slows down along the blue one, and holds its "
          "speed between them. Pull them apart until it stops surging."
        </p>
      </hgroup>
      <div class="row">
        <button class="ghost" disabled={not editor.can_undo} on.click={editor.step_back()}>
          <Icon name={icons.undo_2}/>"Undo"
        </button>
        <button class="ghost" disabled={not editor.can_redo} on.click={editor.step_forward()}>
          <Icon name={icons.redo_2}/>"Redo"
        </button>
      </div>
    </header>
    <CurvePanel/>
    <Verdict/>
    <ReplayPanel/>
    <ControllerTable/>
    <MachinePanel/>
    <toasts.ToastList/>
  </main>
}
