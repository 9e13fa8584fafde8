import ./fleet { Fleet }
import ./haulage
import ./loads { plain_loads }
import ./samples { Sample }
import ./units { second }

// At 400 kg a meter, the paver lays a row a minute. The mix is fit to roll for 35 minutes.
const small_job = Job {
  length: 122,
  width: 4,
  density: 2000,
  trucks: Fleet { sizes: [20, 20] },
  haul: 10,
  early: 5,
  cooling: 2,
}

fn rows_of(job: Job) -> List<Row> {
  lay_rows(job, 30_000, haulage.schedule(job, 30_000, plain_loads(job)))
}

fn seconds(row: Row) -> List<Int> {
  [row.laying_at, row.laid_at, row.cold_at].map(at => at / second)
}

test "rows that were worked out by hand" {
  rows = rows_of(small_job)
  expect rows.size == 25 and rows[24].from_m == 120 and rows[24].to_m == 122

  // The first load left at 240 s, so 945 s on the truck cost it 94.5 s of its 2,100.
  expect seconds(rows[0]) == [1185, 1245, 3190]

  // The paver stops between these two rows.
  expect seconds(rows[19]) == [2325, 2385, 4276]
  expect seconds(rows[20]) == [2895, 2955, 4931]
}

test "a load that cools on the way is laid cold" {
  expect rows_of(Job { ..small_job, haul: 360 }).all(row => row.cold_at == row.laying_at)
}

test "no part of a row goes cold before the row is said to" (sample: Sample) {
  night = sample.night()
  (job, total_kg) = (night.job, night.job.total_kg())
  for trip in night.trips {
    for kg in [trip.load.before_kg, trip.load.after_kg() - 1] {
      row = night.rows[kg * job.length / total_kg / row_meters]
      laid_at = trip.laying_at + (kg - trip.load.before_kg) * night.pace
      expect row.laying_at <= laid_at < row.laid_at

      // In degrees, with a little room for the rounding of floats.
      minutes = F64(laid_at - trip.leaves_at) / 6e8 + F64(row.cold_at - laid_at) / 6e7
      celsius = F64(job.mix_temp) - F64(job.cooling) * minutes
      expect row.cold_at <= laid_at or celsius >= F64(job.min_temp) - 1e-6
    }
  }
}
