const header =
  "ncols 3\nnrows 2\nxllcorner 1000.5\nyllcorner -20\ncellsize 2.5\nNODATA_value -9999\n"

// Reads no data as -1.
fn read(text: Str) -> Raster<F64> { parse(text, "a number", number => number?.value else -1.0) }

fn refusal(text: Str) -> Text {
  _ = read(text) catch e { return e.message }
  "accepted"
}

test "the southern row comes first" {
  raster = read("{header}1 2 3\n4 -9999.0 6.5\n")
  expect raster.cells == [4.0, -1.0, 6.5, 1.0, 2.0, 3.0]
  expect raster.frame == Frame {
    columns: 3,
    rows: 2,
    cell_size: 250,
    corner: Place { easting: 1000.5, northing: -20 },
  }
}

test "a header may be written as other programs write it" {
  raster = read(
    "\u{feff}NCOLS  2\r\nNROWS 1\r\n\r\nXLLCENTER 5\r\nYLLCENTER 15.0004\r\ncellsize 10.000000000000\r\n"
      + "nodata_value nan\r\nnan 7\r\n"
  )

  expect raster.cells == [-1.0, 7.0]
  expect raster.frame.corner == Place { easting: 0, northing: 10 }
}

test "a mistake is named" {
  expect refusal("") == "the header has no ncols"
  expect refusal("{header}1 2 3 4 5") == "expected 6 cells, but found 5"
  expect refusal("{header}1 2 3 4 5 6 7") == "expected 6 cells, but found 7"
  expect refusal("{header}1 2 3 4 x 6") == "row 2, column 2: expected a number, but found x"
  expect refusal("{header}1 2 inf 4 5 6") == "row 1, column 3: expected a number, but found inf"
  expect refusal("{header}ncols 3\n") == "ncols is given twice"
  expect refusal("ncols\n") == "ncols needs one value"
  expect refusal("{header}xllcenter 3\n") == "the header has both xllcorner and xllcenter"
  expect refusal(header.replace("ncols 3", "ncols 2.5")).starts_with("ncols must be a whole number")
  expect refusal(header.replace("2.5", "0.3048")).starts_with("cellsize must be in metres")
  expect refusal(header.replace("2.5", "400000")) == "the grid is more than 1,000 km across"
  expect refusal(header.replace("1000.5", "1e300")) == "xllcorner is out of range"
}

test "a damaged file is read or refused, with no panic" (position: u8, new_byte: u8?) {
  var bytes = copy "{header}1 2 3\n4 5 6\n".bytes
  index = Int(position) % bytes.size
  if new_byte is some(byte) { bytes[index] = byte } else { bytes.truncate(index) }
  _ = refusal(bytes.utf8_lossy())
}

// Each group has spellings of one mark.
const marks = [
  "-9999 -9999.000 -9.999e3",
  "0 0.0 -0",
  "-0.5 -.50",
  "nan NaN -nan",
  "-3.4028234663852886e+38 -3.4028235e+38 -3.402823e+038 -3.4E38",
  "3.4028234663852886e+38 3.40282e+38",
  "-2147483648 -2147483648.0",
  "-2147483647",
  "99999999999999999 99999999999999999.0",
  "99999999999999998",
]

test "a cell has no data just when it's the header's mark, which is -9999 if there's none" {
  (in_header, in_cell) = (each(marks), each(marks))
  for cell in in_cell.words() {
    for mark in in_header.words() {
      expect (mark, cell, has_no_data(header.replace("-9999", mark), cell))
        == (mark, cell, in_header == in_cell)
    }

    expect has_no_data(header.replace("NODATA_value -9999\n", ""), cell) == (in_cell == marks[0])
  }
}

fn has_no_data(heading: Str, cell: Str) -> Bool {
  (read("{heading}1 2 3 {cell} 5 6").cells[0] == -1.0) catch _ { false }
}
