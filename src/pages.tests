import system { FakeDisk }

with Fs, Disk, FileInfo, FileControl = FakeDisk.new()

fn pages_in(contents: [u8], name: Str = "notes.txt") -> Int {
  Fs.files["document"] = contents
  count(name, io.open("document"))
}

test "a page has 66 lines" {
  expect pages_in("hello") == 1 and pages_in("\r") == 1
  expect pages_in("line\r\n".repeat(66)) == 1
  expect pages_in("line\n".repeat(66) + "more") == 2
  expect pages_in("\n".repeat(67)) == 2
  expect pages_in("line\n".repeat(66 * 1000)) == 1000
}

test "a form feed ends a page" {
  expect pages_in("a\u{c}b") == 2
  expect pages_in("a\u{c}b\u{c}") == 2
  expect pages_in("a\u{c}\u{c}b") == 3
  expect pages_in("line\n".repeat(66) + "\u{c}b") == 2
}

test "a long line wraps at 80 characters" {
  expect pages_in(("é".repeat(80) + "\n").repeat(66)) == 1
  expect pages_in(("x".repeat(81) + "\n").repeat(34)) == 2
  expect pages_in(("\t".repeat(10) + "x\n").repeat(34)) == 2
  expect pages_in("x".repeat(80 * 66)) == 1 and pages_in("x".repeat(80 * 66 + 1)) == 2
}

test "a count in the name is believed" {
  expect pages_in("%PDF-1.7", "thesis.12p.pdf") == 12
  expect pages_in("hello", "v1.2.top.p.7p") == 7
  expect pages_in("hello", "12p.txt") == 1
  name = each("a.0p", "a.1000000001p", "a.99999999999999999999p")
  expect pages_in("hello", name) fails Problem.out_of_range
}

test "other formats need a count" {
  expect pages_in(each("%PDF-1.7", "%!PS", "\u{1b}E", "a\u{0}b")) fails Problem.not_text
}

test "an empty file has no pages" { expect pages_in("", each("a", "a.3p")) fails Problem.empty }

test "every number of copies from 1 to 999 can be asked for" {
  for number in 1..=999 {
    expect copies("a.{number}c.txt") == number and copies("a.{number.zero_pad(30)}c") == number
  }
}

test "only digits and a c, between a dot and the next or the end, ask for copies" {
  expect copies(each("", "a.", "a..c", "a.-3c", "a. 3c", "a.3cc", "a.3c4", "a.3p3c", "a.٣c")) == 1
  expect copies(each(".3c", "a..3c.", "a.c.3c", "5c.x5c.3c")) == 3
}

test "the first number of copies decides, even if it's out of range" {
  expect copies("a.5c.0c") == 5
  expect copies(each("a.0c.5c", "a.000c", "a.1000c.5c")) fails Problem.bad_copies
}
