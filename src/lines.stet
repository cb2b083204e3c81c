// Lines of text, and where they are in the logs.

// `log` counts the logs from 0, in the order that they're read. `column` only has to put the
// things on one line in order.
pub data LogPosition { log: Size, line: Int, column: Int = 0 }

pub LogPosition is Ordered

// Where each of a line's bytes is in the log. A long line may have come in several pieces.
pub type Positions { start: LogPosition, later: List<Piece> = [] }

data Piece { offset: Size, start: LogPosition }

pub fn Positions.new(start: LogPosition) -> Positions { Positions { start } }

pub fn Positions.at(self, offset: Size) -> LogPosition {
  begun = @begun_by(offset)
  piece = if begun == 0 { Piece { offset: 0, start: @start } } else { @later[begun - 1] }
  LogPosition { ..piece.start, column: piece.start.column + offset - piece.offset }
}

// Returns where the piece that has this offset ends, unless it's the last.
pub fn Positions.piece_end(self, offset: Size) -> Size? { @later.get(@begun_by(offset))?.offset }

fn Positions.begun_by(self, offset: Size) -> Size {
  @later.partition_point(piece => piece.offset <= offset)
}

pub fn Positions.part(self, from: Size, to: Size) -> Positions {
  inside = @later[@begun_by(from)..@begun_by(to)]
  Positions {
    start: @at(from),
    later: inside.map(piece => Piece { ..piece, offset: piece.offset - from }),
  }
}

// A line as the log has it, or what's left once some of its prefixes are taken off. It's bytes,
// since a piece may end in the middle of a character.
pub data RawLine {
  bytes: List<u8>,
  positions: Positions,
  has_end: Bool,  // false if the log stops in the middle of the line
}

pub fn RawLine.drop_front(edit self, size: Size) {
  if size == 0 { return }

  @positions = @positions.part(size, @bytes.size)
  @bytes.remove_range(0, size)
}

// Says where the bytes that are added next come from.
pub fn RawLine.go_on_from(edit self, start: LogPosition) {
  if start.line != @positions.at(@bytes.size).line {
    @positions.later.push(Piece { offset: @bytes.size, start })
  }
}

pub fn RawLine.append(edit self, next: RawLine) {
  @positions.later.push(Piece { offset: @bytes.size, start: next.positions.start })
  for piece in next.positions.later {
    @positions.later.push(Piece { ..piece, offset: @bytes.size + piece.offset })
  }

  @bytes.extend(next.bytes)
  @has_end = next.has_end
}

// Splits it at the line ends that are within it.
pub fn RawLine.split(self) -> List<RawLine> {
  var parts = List<RawLine>(), from: Size = 0
  while from < @bytes.size {
    to = from + @bytes[from..].find_or_end('\n')
    parts.push(RawLine {
      bytes: @bytes[from..to],
      positions: @positions.part(from, to),
      has_end: to < @bytes.size,
    })

    from = to + 1
  }

  parts
}
