// Draws the paver, with its screed at the origin.
import markup
import /src/ledger
import /src/night { Night }
import ./film { Film, Key }
import ./heaps
import ./layout { machine_yellow, mat_height }

// The hopper is drawn as full as the ledger says that it is, and as hot as the load that's being
// laid.
pub fn paver(film: Film, night: Night) -> Html {
  fullness = ledger.turning_points(night.trips).map(at => {
    Key { at, x: F64(ledger.stock_at(night, at).in_hopper_kg) / F64(night.job.hopper_kg()) }
  })

  heat =
    night.trips.flat_map(trip => heaps.heat_keys(night.job, trip, trip.laying_at, trip.laid_at))
  asphalt = heaps.heap(film, "<rect y='-23' width='26' height='46'/>", fullness, heat)
  """
    <g transform='translate(0 {mat_height / 2})'>
    <path d='M30 -14L150 -34V34L30 14Z' fill='url(#beam)'/>
    <path d='M8 -29h30v7h-30zM8 22h30v7h-30z' fill='#0c0d10'/>
    <rect y='{-mat_height / 2 - 2}' width='9' height='{mat_height + 4}' rx='2' fill='#c9ccd3'/>
    <rect x='7' y='-23' width='30' height='46' rx='3' fill='{machine_yellow}'/>
    <path d='M24 -12v24M28 -12v24M32 -12v24' stroke='#a07d10' stroke-width='2'/>
    <circle cx='15' cy='-12' r='4' fill='#fff' stroke='#333'/>
    <rect x='36' y='-25' width='30' height='50' rx='2' fill='#15130f' stroke='{machine_yellow}' stroke-width='3'/>
    <g transform='translate(38)'>{asphalt}</g>
    </g>
    """
}
