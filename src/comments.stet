// Tells a comment from a row, and takes the # off one that may hold a header or a row of units.
part of log

// What a spreadsheet writes in a cell that it has no value for.
const cell_errors = "#N/A #DIV/0! #VALUE! #REF! #NUM! #NAME? #NULL!"
const separators = ascii_set(",;\t|")

// A line that starts with # isn't a comment if it may hide a reading. That's so if its first cell
// is a spreadsheet's error, or if it holds a lone CR, which some programs take for the end of a
// line.
fn is_blank_or_comment(line: Str) -> Bool {
  content = line.trim()
  if not content.starts_with("#") { return content.is_empty() }
  first_cell = content[..content.find_in(separators) else content.size].trim()
  not content.has('\r') and not cell_errors.words().has(first_cell)
}

// Spreadsheets have too many errors to list, in too many languages. So under the header, a
// comment isn't trusted if it has several cells, and the first is a # joined to one word in
// capitals.
fn check_comment(comment: Row) {
  content = comment.text.trim()
  end = content.find_in(separators) else return
  word = content[..end].trim().trim_prefix("#")
  if word.get(0) is some('A'..='Z' | '#' | 0x80..=0xff)
      and not word.bytes.any(byte => byte is 'a'..='z' | ' ') {
    fail invalid_line(
      comment.line,
      "this may be a row with an error. If not, put a space after the #",
    )
  }
}

// The next three take off a comment's #. They differ in the spaces and tabs that go with it, since
// a tab may be next to an empty cell, and a space keeps the cell after it from being quoted.

// Returns the rows that a comment may stand for, if it's a header. Its cells are counted, so a tab
// after the # stays. One at the end may be before an empty heading or mean nothing, so the comment
// is tried without it and then with it.
fn Row.unmarked_headers(self) -> [Row; 2] {
  text = @text.trim_start().trim_start_chars("#").trim_start_chars(" ")
  [Row { ..self, text: text.trim_end().trim_end_chars("#") }, Row { ..self, text }]
}

// Returns a comment as a row, to look for the names of columns in. Those are enough to stop the
// run, so this takes the least. The space in `# "load"` stays, and that cell isn't a name.
fn Row.unmarked_names(self) -> Row { Row { ..self, text: @text.trim().trim_chars("#") } }

const comment_marks = ascii_set("# \t")

// Returns a comment as a row of units. That's also tried as it stands, where its # is the first
// cell and a tab ends that cell. So here every #, space and tab at its start can go.
fn Row.unmarked_units(self) -> Row {
  Row { ..self, text: @text.trim_start().trim_start_chars(comment_marks) }
}
