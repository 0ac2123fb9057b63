part of file_text

// `mark` is whatever comes before the first row.
proof fn reads_back(mark: [u8], ended: [Ended]) {
  require not mark.has('\n') and not mark.has('\r')
  require every at, row in ended { row.ending.can_end(row.text, is_last: at == ended.size - 1) }
  claim if ended.size > 0 and (every row in ended { not row.text.has('\n') }) {
    (mark + spelled(ended)).line_list()
      == [mark + ended[0].text.bytes] + ended[1..].map(row => row.text.bytes)
  }

  if ended.size > 0 and (every row in ended { not row.text.has('\n') }) {
    reads_back([], ended[1..])
    first = mark + ended[0].text.bytes
    rest = spelled(ended[1..])
    prove rest.line_list() == ended[1..].map(row => row.text.bytes)
    prove mark + spelled(ended) == first + ended[0].ending.text.bytes + rest
    first_line(first, rest)
  }
}

proof fn first_line(line: [u8], rest: [u8]) {
  require not line.has('\n')
  claim (line + ['\r', '\n'] + rest).line_list() == [line] + rest.line_list()
  claim if line.last() != '\r' {
    (line + ['\n'] + rest).line_list() == [line] + rest.line_list()
  }

  claim if line.size > 0 { line.line_list() == [line] }
}
