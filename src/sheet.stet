// The dispatch sheet, which has a line for each load.
import unicode
import ./night { Night }
import ./words

pub fn dispatch_sheet(night: Night) -> Text {
  var rows: List<List<Text>> = [
    ["Load", "Truck", "Tonnes", "Fills", "Leaves", "Arrives", "Tips", "Empty", "Back"],
  ]
  for index, trip in night.trips {
    times = [
      trip.loading_at,
      trip.leaves_at,
      trip.arrives_at,
      trip.tipping_at,
      trip.emptied_at,
      trip.back_at,
    ]
    var row: List<Text> = ["{index + 1}", "{trip.load.truck + 1}", words.tonnes(trip.load.kg)]
    for at in times { row.push(words.clock(night.job.start, at)) }
    rows.push(row)
  }

  unicode.format_table(rows, List.filled(rows[0].size, unicode.Align.right))
}
