// Works out how many pages a job has, and how many copies it asks for.
import io
import ./fair_share { Copies, Pages }

// The traditional page of a line printer.
const lines_per_page = 66
const columns = 80
const tab_width = 8

pub table Problem | message: Str {
  empty           | "it's empty"
  not_text        | "it isn't plain text, so its name needs a page count, as in thesis.12p.pdf"
  out_of_range    | "its page count isn't from 1 to 1,000,000,000"
  bad_copies      | "its number of copies isn't from 1 to 999"
}

// Returns the count that the name gives, or else counts the document as plain text.
pub fn count(name: Str, document: io.File) -> Pages {
  if document.size() == 0 { fail Problem.empty }
  if declared_count(name) is some(pages) { return pages }

  var head = PrintHead {}, is_first = true
  document.read_with(piece => {
    // Stopping at a zero byte also saves reading a huge file that's mostly holes.
    if piece.has(0) or (is_first and is_page_description(piece)) { fail Problem.not_text }
    is_first = false
    for byte in piece { head.advance(byte) }
  })

  Pages.of(head.pages_used()) else fail Problem.out_of_range
}

// Finds the 12 in thesis.12p.pdf.
fn declared_count(name: Str) -> Pages? {
  digits = try digits_before("p", name)
  number = digits.to_int() else fail Problem.out_of_range
  Pages.of(number) else fail Problem.out_of_range
}

// Finds the 30 in handout.30c.txt.
pub fn copies(name: Str) -> Copies {
  digits = digits_before("c", name) else return 1
  number = digits.to_int() else fail Problem.bad_copies
  Copies.of(number) else fail Problem.bad_copies
}

// Looks for the first part of the name that follows a dot, and is just digits and this letter.
fn digits_before(letter: Str, name: Str) -> Text? {
  (_, some(suffixes)) = name.cut('.') else return none
  for suffix in suffixes.split('.') {
    digits = suffix.strip_suffix(letter) else continue
    if not digits.is_empty() and digits.bytes.all(byte => byte.is_digit()) { return copy digits }
  }

  none
}

// PDF, PostScript and PCL may look like text, but their lines aren't the page's.
fn is_page_description(start: [u8]) -> Bool {
  start.starts_with("%PDF") or start.starts_with("%!") or start.first() == 0x1b
}

// Where a printer would be after the text so far.
type PrintHead { full_pages: Int = 0, line: Int = 0, column: Int = 0 }

fn PrintHead.advance(edit self, byte: u8) {
  match byte {
    0x0c => @next_page()
    '\n' => {
      @make_room()
      @next_line()
    }
    '\r' => @column = 0
    '\t' => @print(tab_width - @column % tab_width)
    0x80..=0xbf => {}  // This continues a UTF-8 character.
    else => @print(1)
  }
}

fn PrintHead.print(edit self, width: Int) {
  if @column >= columns { @next_line() }
  @make_room()
  @column += width
}

// A full page is only turned when there's more to print, so a form feed after it isn't a blank one.
fn PrintHead.make_room(edit self) {
  if @line >= lines_per_page { @next_page() }
}

fn PrintHead.next_line(edit self) { (@line, @column) = (@line + 1, 0) }
fn PrintHead.next_page(edit self) { self = PrintHead { full_pages: @full_pages + 1 } }

fn PrintHead.pages_used(self) -> Int {
  is_page_begun = @line > 0 or @column > 0 or @full_pages == 0
  @full_pages + if is_page_begun { 1 } else { 0 }
}
