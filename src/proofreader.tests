fn approves(original: Str, printed: [Str]) -> Bool {
  var reader = Proofreader(original)
  for page in printed { reader.compare(page) }
  reader.approves()
}

const pages = ["# a  b\n", "", "\npart Horn  1\nC4:4[a  b][c] r:4\n", "r:1\n"]

test "the proofreader allows spacing to change around lines and between notes" {
  expect approves("# a  b\n\npart Horn  1\nC4:4[a  b][c] r:4\nr:1\n", pages)
  expect approves("\u{feff} # a  b \r\npart\t Horn  1\r\n \r\n\tC4:4[a  b][c]\t r:4 \n\nr:1", pages)
  expect approves(" \n\n", [])
}

test "the proofreader refuses any other change of spacing, as in a heading, a name or a marking" {
  expect not approves("# a b\npart Horn  1\nC4:4[a  b][c] r:4\nr:1\n", pages)
  expect not approves("# a  b\npart Horn 1\nC4:4[a  b][c] r:4\nr:1\n", pages)
  expect not approves("# a  b\npart Horn  1\nC4:4[a b][c] r:4\nr:1\n", pages)
  expect not approves("# a  b\npart Horn  1\nC4:4[a  b][c]r:4\nr:1\n", pages)
  expect not approves("# a  b\npart Horn  1\nC4:4[a  b][c] r:4 r:1\n", pages)
}

test "the proofreader refuses a page that's missing, extra, wrong or cut in the middle of a line" {
  expect not approves("r:1\nr:2\n", ["r:1\n"])
  expect not approves("r:1\n", ["r:1\n", "r:1\n"])
  expect not approves("r:1\n", ["r:2\n", "r:1\n"])
  expect not approves("r:1\n6\n", ["r:1", "6\n"])
}
