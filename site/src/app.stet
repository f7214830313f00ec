// Draw the Payoff: drag a line, and get the options that build it.
import widgets/toasts
import ./desk
import ./views/board { Board }
import ./views/ticket_panel { TicketPanel }

view Page() {
  <div class="page" on.keydown.escape={desk.cancel_drag()}>
    <header class="masthead">
      <hgroup>
        <h1>"Draw the Payoff"</h1>
        <p>"Drag the line you want. Get the options that build it."</p>
      </hgroup>
    </header>
    <main>
      <Board/>
      <TicketPanel/>
    </main>
    <toasts.ToastList/>
  </div>
}
