// The lines that number a printed report's pages.

import ./words { is_digits }

// Whether a line begins with the words `Page N`, `Page N/M` or `Sheet N of M`. A level mark or a
// quote would come first, so a line that has one is never a page line.
pub fn is_page_line(line: Str) -> Bool {
  // Nearly every line is ruled out by its first word, so the rest is only split if it's needed.
  (first, after) = line.trim_start().cut(' ')
  rest = after else return false
  if first.equals_no_case_ascii("page") {
    return rest.words().first() is some(count) and count.split_n('/', 2).all(is_digits)
  }

  first.equals_no_case_ascii("sheet")
    and rest.words_n(4) is [sheet, of, sheets, ..]
    and is_digits(sheet)
    and of.equals_no_case_ascii("of")
    and is_digits(sheets)
}
