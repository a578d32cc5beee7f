// Charts for the pictures' tests, and a way to read the pictures back.
import ./chart { Chart }
import ./deadline { Deadline }
import ./motif_file
import ./search

// Between them these have all four knots, both staggers, odd and even strings and a second copy.
pub table Sample | rows: Str {
  chevron        | "RYR\nRR\nBRB\nBB\nYBY\nYY"
  two_copies     | "RBY\nYY\nBRB\nRR"
  indented       | " R B\nY Y\n B R\nR Y"
  bordered       | "RYYB\nYYY"
}

pub fn Sample.chart(self) -> Chart {
  motif = motif_file.parse(@rows).motif
  :found(chart) = search.find_chart(motif, Deadline.after(1s)) else panic("a sample has a chart")
  chart
}

// The fill that each of the sample's letters should get, in order.
pub fn Sample.fills(self) -> List<Text> {
  @rows.char_list().filter_map(letter => match letter {
    'R' => Text("#ff0000")
    'Y' => Text("#ffff00")
    'B' => Text("#4169e1")
    else => none
  })
}

// One attribute of each element of a class. The pictures have an element on each line.
pub fn attributes(picture: Str, class: Str, name: Str) -> List<Text> {
  picture.lines().filter(line => line.contains("class=\"{class}\"")).map(line => {
    (_, some(rest)) = line.cut_text(" {name}=\"") else panic("no such attribute")
    Text(rest.cut('"').0)
  })
}

pub fn numbers(picture: Str, class: Str, name: Str) -> List<Int> {
  attributes(picture, class, name).map(text => text.to_int() else panic("not a number"))
}
