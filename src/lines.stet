// Lines of text, and where they are in the logs.

// `log` counts the logs from 0, in the order that they're read.
pub data LogPosition { log: Size, line: Int }

pub LogPosition is Ordered

// Where each of a line's bytes is in the log. A long line may have come in several pieces.
pub type Positions { start: LogPosition, later: List<Piece> = [] }

data Piece { offset: Size, start: LogPosition }

pub fn Positions.new(start: LogPosition) -> Positions { Positions { start } }

pub fn Positions.at(self, offset: Size) -> LogPosition {
  begun = @later.partition_point(piece => piece.offset <= offset)
  if begun == 0 { @start } else { @later[begun - 1].start }
}

// It's bytes, since a piece may end in the middle of a character.
pub data Line {
  bytes: List<u8>,
  positions: Positions,
  has_end: Bool,  // false if the log stops in the middle of the line
}

pub fn Line.drop_front(edit self, size: Size) {
  if size == 0 { return }

  @bytes.remove_range(0, size)
  @positions.start = @positions.at(size)
  @positions.later.retain(piece => piece.offset > size)
  for edit piece in @positions.later { piece.offset -= size }
}

pub fn Line.append(edit self, next: Line) {
  @positions.later.push(Piece { offset: @bytes.size, start: next.positions.start })
  for piece in next.positions.later {
    @positions.later.push(Piece { ..piece, offset: @bytes.size + piece.offset })
  }

  @bytes.extend(next.bytes)
  @has_end = next.has_end
}
