// Turns the offsets in one source into line numbers. A line ends at LF, CR LF or a lone CR.
pub type Lines { starts: List<Size> }

pub fn Lines.new(source: Str) -> Lines {
  var starts: List<Size> = [0]
  for at, byte in source.bytes {
    if byte == '\n' or (byte == '\r' and source.get(at + 1) != '\n') { starts.push(at + 1) }
  }

  Lines { starts }
}

// The first line is number 1.
pub fn Lines.number_at(self, offset: Size) -> Size {
  @starts.partition_point(start => start <= offset)
}
