data Pair { left: Text, right: Text }
Pair is csv.Csv

fn read(text: Str, blanks: [Cell] = []) -> List<Pair> {
  var pairs = List<Pair>()
  each_row<Pair>(text, pair => pairs.push(pair), blanks: blanks)
  pairs
}

test "a cell is tested just as it would be read, and is blank if it's picked" {
  padding = each("", " ", "\t", " \t ", "\n", "\u{b}", "\u{c}", "\u{a0}")
  text = "left,right\nx,\"{padding}x{padding}\""
  decoded = read(text)[0].right
  blanks = find_cells(text, ["right"], (row, column) => row.get(column) == decoded[..])
  expect read(text, blanks) == [Pair { left: "x", right: "" }]
}

test "broken CSV anywhere in a file is reported before any other mistake" {
  text = each("left,right\n1", "left\n1", "left,left\n1,2") + "\n\"3"
  expect read(text) fails InputError { message: "line 3: a quote isn't closed" }
}
