// The lines that number a printed report's pages.

// Whether a line begins with the words `Page N`, `Page N/M` or `Sheet N of M`. A level mark or a
// quote would come first, so a line that has one is never a page line.
pub fn is_page_line(line: Str) -> Bool {
  match line.words_n(5) {
    [first, count, ..] if first.equals_no_case_ascii("page") => {
      (page, pages) = count.cut('/')
      is_digits(page) and if pages is some(digits) { is_digits(digits) } else { true }
    }
    [first, sheet, of, sheets, ..] if first.equals_no_case_ascii("sheet") => {
      is_digits(sheet) and of.equals_no_case_ascii("of") and is_digits(sheets)
    }
    else => false
  }
}

fn is_digits(word: Str) -> Bool {
  not word.is_empty() and word.bytes.all(byte => byte.is_digit())
}
