// Keeps a book between sittings, with no disk. `week` counts weeks from the tests' first Monday.
import ../book
import ../sitting { Sitting }
import ../view { App }
import ../week { Week }
import ../week_file
import ./families { monday }

// The book's file.
pub data Shelf { contents: List<u8>? = none }

pub fn Shelf.open(self, text: Str, week: Int = 0) -> App {
  @open_parsed(week_file.parse(text), week)
}

fn Shelf.open_parsed(self, written: Week, week: Int = 0) -> App {
  App.from_book(book.read(@contents), written, monday(week))
}

pub fn Shelf.finish(edit self, sitting: Sitting, week: Int = 0) {
  @contents = book.with_week(@contents, monday(week), book.entry_for(sitting))
}

// Finishes the sitting into a new book, and opens its week again as it's now written.
pub fn reopened(finished: Sitting, written: Week) -> App {
  var shelf = Shelf {}
  shelf.finish(finished)
  shelf.open_parsed(written)
}
