// What the text of a profile means. Only claims use this, and it shares no code with the reader.

pub spec fn lines_in(text: [u8]) -> List<List<u8>> { text.parts('\n') }

const spaces = ascii_set(" \t\n\r\x0c")

// A line may begin with UTF-8 byte-order marks, which mean nothing.
pub spec fn after_marks(line: [u8]) -> [u8] {
  decreases line.size

  has_mark = line.size >= 3 and line[..3] == [0xef, 0xbb, 0xbf]
  if has_mark { after_marks(line[3..]) } else { line }
}

spec fn content_of(line: [u8]) -> [u8] { after_marks(line).trim_end_chars(spaces) }

// Where the space or tab is that comes before the count.
spec fn gap_in(line: [u8]) -> Int? { content_of(line).find_last_where(byte => byte is ' ' | '\t') }

pub spec fn is_blank(line: [u8]) -> Bool { content_of(line).size == 0 }

pub spec fn has_lone_return(line: [u8]) -> Bool {
  content_of(line).trim_start_chars(spaces).has('\r')
}

pub spec fn lacks_count(line: [u8]) -> Bool { not is_blank(line) and gap_in(line) is none }

pub spec fn has_bad_count(line: [u8]) -> Bool {
  gap_in(line) is some(gap) and any byte in content_of(line)[gap + 1..] { not '0' <= byte <= '9' }
}

pub spec fn is_valid(line: [u8]) -> Bool {
  not (has_lone_return(line) or lacks_count(line) or has_bad_count(line))
}

// The count on a valid line, however large it is.
pub spec fn count_on(line: [u8]) -> Int {
  claim result >= 0

  gap = gap_in(line) else return 0
  value_of_digits(content_of(line)[gap + 1..], 10)
}

pub spec fn names_on(line: [u8]) -> List<List<u8>> {
  gap = gap_in(line) else return []
  content_of(line)[..gap].parts(';').map(name => name.trim())
}

pub spec fn samples_on(lines: [List<u8>]) -> Int { lines.sum(line => count_on(line)) }

// Whether all of the lines are valid, and their counts add up to less than 2^63.
pub spec fn can_be_read(lines: [List<u8>]) -> Bool {
  (every line in lines { is_valid(line) }) and samples_on(lines) < 1 << 63
}

// Whether this is how to show a name that has these bytes.
pub spec fn is_shown_as(name: [u8], shown: Str) -> Bool {
  if name.size == 0 { shown == "(unnamed)" } else { shown == name.utf8_lossy() }
}
