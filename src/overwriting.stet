// Which files may not be overwritten, and when that's checked.
//
//   This file         is never replaced by   which is checked
//   the week's file   the plan or the book   before the sitting
//   the --book file   the plan               before the sitting, even if there's no book there yet
//   any other book    the plan               before the sitting, and again as the plan is saved
//
// Nor does a book replace a file that isn't a sound book. `book.read` refuses that at both times.
import file_details
import io
import ./book

pub type Refusal =
  | out_is_week
  | out_is_book
  | book_is_week
  | unusable_out(io.Error)
  | unusable_book(io.Error)

pub Refusal is Shown {
  fn text(self) -> LogLine {
    match self {
      :out_is_week => "--out would overwrite your week"
      :out_is_book => "--out would overwrite your book"
      :book_is_week => "--book would overwrite your week"
      :unusable_out(error) => "can't use --out: {error}"
      :unusable_book(error) => "can't use --book: {error}"
    }
  }
}

// The order of the checks decides which message is given, if more than one applies.
pub fn check_before_sitting(week_path: Path, out: Path?, book_path: Path?) {
  if out is some(path) {
    {
      if io.is_same_file(week_path, path) { fail Refusal.out_is_week }
      if is_book(first_bytes(path)) { fail Refusal.out_is_book }
    } catch io.Error(error) {
      fail Refusal.unusable_out(error)
    }
  }

  if book_path is some(path) {
    {
      is_week = io.is_same_file(path, week_path)
      is_out = out is some(other) and would_save_one_file(path, other)
      if is_week { fail Refusal.book_is_week }
      if is_out { fail Refusal.out_is_book }
    } catch io.Error(error) {
      fail Refusal.unusable_book(error)
    }
  }
}

// Another sitting may have made a book in the --out file meanwhile.
pub fn check_before_saving_plan(replaced: [u8]?) {
  if is_book(replaced) { fail Refusal.out_is_book }
}

fn is_book(contents: [u8]?) -> Bool { contents is some(bytes) and bytes.starts_with(book.opening) }

// Only a plain file is read, since reading a pipe or a terminal would wait.
fn first_bytes(path: Path) -> List<u8>? {
  if io.stat(path)?.kind == :file { io.open(path).read_exact(0, book.opening.size) } else { none }
}

// `is_same_file` alone would miss a file that doesn't exist yet, or a link to one.
fn would_save_one_file(first: Path, second: Path) -> Bool {
  (one, other) = (file_details.resolve_link(first), file_details.resolve_link(second))
  io.is_same_file(first, second) or (io.is_within(one, other) and io.is_within(other, one))
}
