// Where quotes are pasted, checked and taken into use.
import widgets/dialog
import widgets/toasts
import ../desk
import ../rules/quote_table
import ../rules/quote_writer
import ../rules/quotes { Chain }
import ../rules/reader/pasted { Problem }
import ../rules/sample
import ./quotes_panel { QuotesTable }

const problems_shown = 5

const example = """
  strike  call bid  call ask  put bid  put ask
      95      8.70      8.90     3.73     3.87
     100      5.95      6.15     5.95     6.15
  """

// The dialog is open while there's a draft.
var draft: Text? = none

// What the draft was before anything was typed into it.
var given = ""

fn start_from(text: Str) { (@draft, @given) = (some(text), text) }

pub fn open_empty() { start_from("") }

pub fn open_to_edit(chain: Chain) { start_from(quote_writer.write(chain)) }

pub fn open_with(pasted: Str) {
  if not pasted.is_blank() { start_from(pasted) }
}

// Undo doesn't reach the draft, so anything but Cancel asks before it drops what was typed.
fn may_drop_draft() -> Bool {
  text = @draft else ""
  text.is_blank()
    or text == @given
    or await dialog.confirm(
      "Throw away the table that you typed?",
      accept: "Throw it away",
      decline: "Keep editing",
      is_destructive: true,
    )
}

// A click outside leaves the dialog open, since it would throw away what was typed.
pub view QuotesDialog() {
  live reading = quote_table.read(@draft else "")
  live chain = @reading.chain()

  if @draft is some(text) {
    <dialog.AlertDialog
      class="quotes-dialog"
      aria-label="Paste quotes"
      on.close={if await may_drop_draft() { @draft = none }}
    >
      <h2>"Paste quotes"</h2>
      <p class="muted">
        "Copy them from a spreadsheet, or type them. The columns are strike, call bid, call ask, "
        "put bid and put ask, or else type, strike, bid and ask. With headings, any order will do. "
        "To trade the share too, add a row with its bid and ask, such as “share 99.95 100.05”."
      </p>
      <textarea
        placeholder={example}
        aria-label="Table of quotes"
        wrap="off"
        spellcheck="false"
        value={edit text}
      ></textarea>
      <Problems problems={@reading.problems}/>
      <WithoutMarket count={@reading.without_market}/>
      if @reading.is_share_without_market {
        <p role="status">"The share was left out, since its bid and ask are both $0."</p>
      }
      if @chain is some(chain) {
        and_share = if chain.share is none { "" } else { ", and the share’s" }
        <p role="status">"Read {chain.quotes.size.with_noun("quote", "quotes")}{and_share}:"</p>
        <QuotesTable chain={chain} held={none}/>
      } else if @reading.problems.is_empty() {
        <p role="status">"There are no quotes here yet."</p>
      }
      <footer class="row">
        <button class="ghost" on.click={if await may_drop_draft() { open_to_edit(sample.chain()) }}>
          "Fill in the sample"
        </button>
        <button class="end" on.click={@draft = none}>"Cancel"</button>
        <button
          class="primary"
          disabled={@chain is none}
          on.click={if @chain is some(chain) { use(chain) }}
        >
          "Use these quotes"
        </button>
      </footer>
    </dialog.AlertDialog>
  }
}

view Problems(problems: [Problem]) {
  if problems.is_empty() { return }
  <ul class="problems loss" role="alert">
    for problem in problems[..min(problems.size, problems_shown)] key problem.line {
      <li>"Line {problem.line}: {problem.message}"</li>
    }
    if problems.size > problems_shown { <li>"And {problems.size - problems_shown} more."</li> }
  </ul>
}

view WithoutMarket(count: Int) {
  if count == 0 { return }
  <p role="status">
    if count == 1 {
      "1 option was left out, since its bid and ask are both $0."
    } else {
      "{count.with_commas()} options were left out, since their bids and asks are all $0."
    }
  </p>
}

fn use(chain: Chain) {
  next = desk.current.with_chain(chain)
  if next.drawn != desk.current.drawn { toasts.show("Your line was moved to the new strikes.") }
  desk.set_work(next)
  @draft = none
}
