// The dispatch sheet, which has a line for each load.
import unicode
import ./haulage { Trip }
import ./job { Job }
import ./words

pub fn dispatch_sheet(job: Job, trips: [Trip]) -> Text {
  var rows: List<List<Text>> = [
    ["Load", "Truck", "Tonnes", "Loads", "Leaves", "Arrives", "Tips", "Empty", "Back"],
  ]
  for index, trip in trips {
    times = [
      trip.loading_at,
      trip.leaves_at,
      trip.arrives_at,
      trip.tipping_at,
      trip.emptied_at,
      trip.back_at,
    ]
    var row: List<Text> = ["{index + 1}", "{trip.load.truck + 1}", words.tonnes(trip.load.kg)]
    for at in times { row.push(words.clock(job.start, at)) }
    rows.push(row)
  }

  unicode.format_table(rows, List.filled(rows[0].size, unicode.Align.right))
}
