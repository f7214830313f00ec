// Works out from a table's titles which side of the strike has the calls, where the headings don't
// say.
import ../quotes { Kind }
import ./pasted { Row, cut_at, is_between_cells }
import ./vocabulary { read_kind }

pub type Sides = calls_left | puts_left | puts_mentioned_first(line: Int) | in_doubt

// An exchange prints its calls to the left of the strike. Only a title that's nothing but the two
// names can say otherwise, since there's no telling what one with other words in it means.
pub fn under(titles: [Row]) -> Sides {
  if titles.last_where(title => is_just_the_names(title)) is some(title) {
    return if mentions_puts_first(title) { :puts_left } else { :calls_left }
  }

  if titles.first_where(title => mentions_puts_first(title)) is some(title) {
    return :puts_mentioned_first(title.line)
  }

  // No title is left that could put the puts on the left. But one that names a single kind, as
  // "Puts" does, may stand over either side, so then it takes another title to show the usual
  // order.
  is_settled = titles.all(title => names_both_or_neither(title))
    or titles.any(title => is_over_the_sides(title))
  if is_settled { :calls_left } else { :in_doubt }
}

// These two go by a title's words, so they're the same whichever separator it has, and whichever
// the table has.
fn is_just_the_names(title: Row) -> Bool {
  words = cut_at(title.text, is_between_cells)
  words.all(word => read_kind(word) is not none) and kinds_in(words).size == 2
}

fn mentions_puts_first(title: Row) -> Bool {
  kinds_in(cut_at(title.text, is_between_cells)) is [:put, :call, ..] | [:call, :put, :call, ..]
}

// These two go by its cells, since they ask what stands over the table's columns.
fn names_both_or_neither(title: Row) -> Bool { kinds_in(title.cells) is [] | [:call, :put] }

// Each kind has a cell of its own, as in "Call options,,,Put options". "Calls and puts" doesn't
// count, even where spaces make a cell of each word.
fn is_over_the_sides(title: Row) -> Bool {
  kinds_in(title.cells).size == 2 and title.cells.all(cell => {
    kinds_in([cell]).size < 2 and cell.lower_ascii() is not "and" | "or" | "&" | "/"
  })
}

// The kinds that are named, from left to right. One that's named again and again counts once. A
// name counts with any marks around it, as in "*Puts*" or "Put/call", so this cuts at all but
// letters.
fn kinds_in(pieces: [Text]) -> List<Kind> {
  var kinds = List<Kind>()
  for piece in pieces {
    for word in cut_at(piece, letter => letter is not 'a'..='z' | 'A'..='Z') {
      // A lone letter only counts if it's the whole piece, so that "S&P" isn't a put.
      if word.size == 1 and piece.size > 1 { continue }
      if read_kind(word) is some(kind) and kinds.last() != kind { kinds.push(kind) }
    }
  }

  kinds
}
