// Works out from a table's titles which side of the strike has the calls, where the headings don't
// say.
import ./quote_columns { read_kind }
import ./quotes { Kind }

// A line above the headings, as it was written and as the table's separator splits it.
pub data Title { line: Int, text: Text, cells: List<Text> }

pub type Sides = calls_left | puts_left | puts_mentioned_first(line: Int) | in_doubt

// An exchange prints its calls to the left of the strike. Only a title that's nothing but the two
// names can say otherwise, since there's no telling what one with other words in it means.
pub fn under(titles: [Title]) -> Sides {
  if titles.last_where(title => title.is_just_the_names()) is some(title) {
    return if title.mentions_puts_first() { :puts_left } else { :calls_left }
  }

  if titles.first_where(title => title.mentions_puts_first()) is some(title) {
    return :puts_mentioned_first(title.line)
  }

  is_usual = titles.any(title => is_over_the_sides(title.cells))
    or titles.all(title => kinds_in(title.cells) is [] | [:call, :put])
  if is_usual { :calls_left } else { :in_doubt }
}

// These are the same whichever separator the title has, and whichever the table has.
fn Title.words(self) -> List<Text> {
  spaced = @text.bytes.map(byte => if ",;|\"".has(byte) { ' ' } else { byte })
  spaced.utf8_lossy().words().list().map(word => "{word}")
}

fn Title.is_just_the_names(self) -> Bool {
  words = @words()
  words.all(word => read_kind(word) is not none) and kinds_in(words).size == 2
}

fn Title.mentions_puts_first(self) -> Bool {
  kinds_in(@words()) is [:put, :call, ..] | [:call, :put, :call, ..]
}

// Each kind has a title of its own, as they don't in "Puts and calls".
fn is_over_the_sides(row: [Text]) -> Bool {
  kinds_in(row).size == 2 and row.all(cell => {
    kinds_in([cell]).size < 2 and cell.lower_ascii() is not "and" | "or" | "&" | "/"
  })
}

// The kinds that a row names, from left to right. One that's named again and again counts once.
fn kinds_in(row: [Text]) -> List<Kind> {
  var kinds = List<Kind>()
  for cell in row {
    letters = cell.lower_ascii().bytes.map(byte => if byte is 'a'..='z' { byte } else { ' ' })
    for word in letters.utf8_lossy().words() {
      // A lone letter only counts if it's the whole cell, so that "S&P" isn't a put.
      if word.size == 1 and cell.size > 1 { continue }
      if read_kind(word) is some(kind) and kinds.last() != kind { kinds.push(kind) }
    }
  }

  kinds
}
