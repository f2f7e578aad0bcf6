// Lines up the rows of a report's table.
import unicode

// The first column goes on the left, and the rest of the first row's columns on the right. A cell
// past those, such as how a batter was out, goes on the left.
pub fn layout(rows: [List<Text>]) -> Text {
  var alignments = List.filled(rows[0].size, unicode.Align.right)
  alignments[0] = :left
  unicode.format_table(rows, alignments)
}
