// Draw the Payoff: drag a line, and get the options and shares that build it.
import icons { Icon }
import widgets/dialog
import widgets/shortcuts { Command }
import widgets/toasts
import ./desk
import ./views/board { Board }
import ./views/comparison { Comparison }
import ./views/quotes_dialog { QuotesDialog }
import ./views/quotes_panel { QuotesPanel }
import ./views/risks_panel { RisksPanel }
import ./views/shape_bar { ShapeBar }
import ./views/ticket_panel { TicketPanel }
import ./views/working_panel { WorkingPanel }

type Shortcut = undo | redo | cancel

const commands: List<Command<Shortcut>> = [
  Command { id: :undo, label: "Undo", keys: "mod+z" },
  Command { id: :redo, label: "Redo", keys: "mod+shift+z" },
  Command { id: :cancel, label: "Abandon a drag", keys: "escape" },
]

view Page() {
  var listener = shortcuts.Listener()

  <div
    class="page"
    on.keydown={if @listener.press(event, commands) is some(id) { run(id) }}
    on.paste={paste(event)}
  >
    <Masthead/>
    <ShapeBar/>
    <main>
      <Board/>
      <TicketPanel/>
      <RisksPanel/>
      <Comparison/>
      <WorkingPanel/>
      <QuotesPanel on.revise={quotes_dialog.open_to_edit(desk.current.chain)}/>
    </main>
    <QuotesDialog/>
    <dialog.ConfirmDialog/>
    <toasts.ToastList/>
  </div>
}

fn paste(event: TextEvent) {
  if event.in_text_field { return }

  // The dialog's field takes the focus at once, so the browser would paste into it as well.
  event.prevent_default()
  quotes_dialog.open_with(event.text)
}

fn run(shortcut: Shortcut) {
  match shortcut {
    :undo => desk.step_back()
    :redo => desk.step_forward()
    :cancel => desk.cancel_drag()
  }
}

view Masthead() {
  <header class="masthead">
    <hgroup>
      <h1>"Draw the Payoff"</h1>
      <p>"Drag the line you want. Get the options that build it."</p>
    </hgroup>
    <div class="row">
      <button class="ghost" disabled={not desk.can_undo} on.click={desk.step_back()}>
        <Icon name={icons.undo_2}/>"Undo"
      </button>
      <button class="ghost" disabled={not desk.can_redo} on.click={desk.step_forward()}>
        <Icon name={icons.redo_2}/>"Redo"
      </button>
      <button class="primary" on.click={quotes_dialog.open_empty()}>
        <Icon name={icons.clipboard_paste}/>"Paste quotes"
      </button>
    </div>
  </header>
}
