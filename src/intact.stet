// Checks a rules file's bytes, before any of its lines is read.

import ./source { Mistake }

// Refuses a file that shows signs of a failed copy or a crash. What's left of it might still parse.
pub fn text_of(file: [u8]) -> Str fails Mistake {
  claim succeeds
    == ((file.size == 0 or file[file.size - 1] == '\n')
      and not file.has(0)
      and file.utf8() is not none)
  claim if succeeds { result.bytes == file }
  claim never panics

  if file.find(0) is some(position) { fail mistake_at(file, position, "this line has a zero byte") }
  if file.last() is some(last) and last != '\n' {
    fail mistake_at(file, file.size, "this line has no line feed, so the file may be cut off")
  }

  if file.find_invalid_utf8() is some(position) {
    fail mistake_at(file, position, "this line isn't UTF-8")
  }

  file.utf8() else panic("it has no invalid byte")
}

fn mistake_at(file: [u8], position: Size, message: Str) -> Mistake {
  Mistake { line: 1 + file[..position].count(byte => byte == '\n'), message }
}
