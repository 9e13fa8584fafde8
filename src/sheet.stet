// The dispatch sheet, which has a line for each load.
import unicode
import ./loads { Load }
import ./words

pub fn dispatch_sheet(loads: [Load]) -> Text {
  var rows: List<List<Text>> = [["Load", "Truck", "Tonnes"]]
  for index, load in loads {
    rows.push(["{index + 1}", "{load.truck + 1}", words.tonnes(load.kg)])
  }

  unicode.format_table(rows, List.filled(rows[0].size, unicode.Align.right))
}
