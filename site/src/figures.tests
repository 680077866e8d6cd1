// Reads a line of figures off the canvas, by matching each mark with a rough drawing of a digit.
import ./looking { Picture, difference }
import ./vector { Vector }

const digit_width = 5

// The ten digits, in order.
const drawings = [
  ".###. ####. ####. ####. ...#. ##### .#### ##### .###. .###.",
  "##.## ..##. ...## ...## ..##. ##... ##... ...## ##.## ##.##",
  "##.## ..##. ...## ...## .###. ####. ####. ...#. ##.## ##.##",
  "##.## ..##. ..##. .###. ##.#. ...## ##.## ..##. .###. ##.##",
  "##.## ..##. .##.. ...## ##### ...## ##.## ..##. ##.## .####",
  "##.## ..##. ##... ...## ...#. ...## ##.## .##.. ##.## ...##",
  ".###. ##### ##### ####. ...#. ####. .###. .##.. .###. ####.",
]

// In millimeters.
const sample_gap = 0.5

// Each column says which of its samples are ink, from the top down.
type Columns = List<List<Bool>>

// Reads what's written in a box whose top left corner is blank. A mark that hangs below the line,
// as a "g" does, is read as that. Spaces are left out.
pub fn read_figures(picture: Picture, corner: Vector, width: Int, height: Int) -> Text {
  paper = picture.color(corner)
  columns = List.filled_by(2 * width, x => List.filled_by(2 * height, y => {
    difference(picture.color(corner + Vector { x: F64(x), y: F64(y) } * sample_gap), paper) > 90
  }))

  marks = split_marks(columns)
  (_, baseline) = ink_rows(marks.first() else return "")
  marks
    .map(mark => {
      (top, bottom) = ink_rows(mark)
      if bottom > baseline + 2 {
        "g"
      } else if bottom - top < 8 {
        "."
      } else {
        "{closest_digit(mark)}"
      }
    })
    .join("")
}

fn split_marks(columns: Columns) -> List<Columns> {
  var marks = List<Columns>(), is_in_mark = false
  for column in columns {
    if column.has(true) and not is_in_mark { marks.push([]) }
    is_in_mark = column.has(true)
    if is_in_mark { marks[marks.size - 1].push(column) }
  }

  marks
}

// The first row that has ink, and the one after the last.
fn ink_rows(mark: Columns) -> (Int, Int) {
  rows = List.filled_by(mark[0].size, row => row).filter(row => mark.any(column => column[row]))
  (rows[0], rows[rows.size - 1] + 1)
}

// Fonts differ enough that a drawing alone can take a 3 for an 8, or a 5 for a 6.
fn closest_digit(mark: Columns) -> Int {
  digits = if has_loop(mark) { [0, 4, 6, 8, 9] } else { [1, 2, 3, 5, 7] }
  digits.min_by(digit => count_mistakes(mark, digit)) else panic("there are five to choose from")
}

// Floods the paper around a mark with ink, and says whether any is left.
fn has_loop(mark: Columns) -> Bool {
  blank = List.filled(mark[0].size, false)
  var flooded: Columns = [blank], waiting: List<(Int, Int)> = [(0, 0)]
  flooded.extend(mark)
  flooded.push(blank)
  while waiting.pop() is some((x, y)) {
    if not (0 <= x < flooded.size and 0 <= y < blank.size) or flooded[x][y] { continue }
    flooded[x][y] = true
    waiting.extend([(x - 1, y), (x + 1, y), (x, y - 1), (x, y + 1)])
  }

  flooded.any(column => column.has(false))
}

// Stretches a digit's drawing over the mark, and counts the samples where they disagree.
fn count_mistakes(mark: Columns, digit: Int) -> Int {
  (top, bottom) = ink_rows(mark)
  var count = 0
  for x, column in mark {
    across = digit * (digit_width + 1) + (2 * x + 1) * digit_width / (2 * mark.size)
    for y in top..bottom {
      row = drawings[(2 * (y - top) + 1) * drawings.size / (2 * (bottom - top))]
      if column[y] != (row[across] == '#') { count += 1 }
    }
  }

  count
}
