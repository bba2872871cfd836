// Sets boxes out in centered rows, in reading order.
import vectors { vec2 }
import ./geometry { Point }

// `corners` has each box's top left corner, measured right and down from that of the whole.
pub data Packing { corners: List<Point>, size: Point }

// Where a box goes in a row that's taller than it is.
pub table Alignment | share_above: F64 {
  middle            | 0.5
  bottom            | 1.0
}

data Row { boxes: List<Point>, size: Point }

// A row is only wider than `width` if it has a single box.
pub fn in_rows(
  boxes: [Point],
  width: F64,
  spacing: F64,
  alignment: Alignment = :middle,
) -> Packing {
  var rows = List<Row>(), widest = 0.0
  for box in boxes {
    if rows.last() is some(last) and last.size.x + spacing + box.x <= width {
      edit row = rows[rows.size - 1]
      row.boxes.push(box)
      row.size = vec2(row.size.x + spacing + box.x, max(row.size.y, box.y))
    } else {
      rows.push(Row { boxes: [box], size: box })
    }
  }

  for row in rows { widest = max(widest, row.size.x) }
  var corners = List<Point>(), bottom = 0.0
  for number, row in rows {
    top = if number == 0 { 0.0 } else { bottom + spacing }
    var left = (widest - row.size.x) / 2.0
    for box in row.boxes {
      corners.push(vec2(left, top + (row.size.y - box.y) * alignment.share_above))
      left += box.x + spacing
    }

    bottom = top + row.size.y
  }

  Packing { corners, size: vec2(widest, bottom) }
}

expect in_rows([vec2(4.0, 2.0), vec2(5.0, 4.0), vec2(2.0, 2.0)], 10.0, 1.0)
  == Packing { corners: [vec2(0.0, 1.0), vec2(5.0, 0.0), vec2(4.0, 5.0)], size: vec2(10.0, 7.0) }
