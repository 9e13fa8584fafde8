// Draws the plant, the haul road and the trucks. These keep their place beside the paver, and the
// haul road isn't to scale.
import markup
import /src/haulage { Trip, changeover }
import /src/ledger
import /src/night { Night }
import /src/units { Micros, minute }
import ./film { Film, Key, key_at }
import ./heaps
import ./layout { hot, mat_height, mat_y, screed_x, view_width }

// Where the middle of a truck is.
const plant_x = 34.0
const homeward_y = 22.0
const outward_y = 58.0
const tipping_x = screed_x + 96
const queue_y = mat_y + mat_height / 2

// Any more trucks than this share the last place.
const queue_places = 4

fn queue_x(place: Int) -> F64 { tipping_x + 92 + 72 * F64(place) }

pub fn haul_road(night: Night) -> Html {
  """
    <rect y='4' width='{view_width}' height='72' fill='#1c2230'/>
    <path d='M0 40H{view_width}' stroke='#4a5368' stroke-dasharray='14 12'/>
    <text class='small' x='124' y='26'>← empty</text>
    <text class='small' x='124' y='62'>loaded → {night.job.haul} min</text>
    """
}

// It's drawn over the trucks that are loading or parked.
pub fn plant() -> Html {
  """
    <rect width='108' height='82' rx='4' fill='#39435a' stroke='#5d6a88'/>
    <g fill='#8f9bb5' stroke='#c3cbdd'><circle cx='30' cy='28' r='18'/><circle cx='76' cy='28' r='18'/></g>
    <g fill='{hot}'><circle cx='30' cy='28' r='6'/><circle cx='76' cy='28' r='6'/></g>
    <text class='middle' x='53' y='69'>Plant</text>
    """
}

// The keys for all of one truck's trips.
data Motion {
  place: List<Key> = [],
  heading: List<Key> = [],
  fullness: List<Key> = [],
  heat: List<Key> = [],
}

pub fn trucks(film: Film, night: Night) -> List<Html> {
  sizes_kg = night.job.trucks.sizes_kg()
  var motions = List.filled(min(sizes_kg.size, night.trips.size), Motion {})
  for index, trip in night.trips {
    edit motion = motions[trip.load.truck]
    motion.drive_out(night.trips[..index], trip)
    motion.drive_home(trip)
    motion.carry(night, trip, sizes_kg[trip.load.truck])
  }

  var drawn = List<Html>()
  for index, motion in motions { drawn.push(truck(film, motion, index + 1)) }
  drawn
}

// The last or first part of a haul, in which the truck turns off the haul road or onto it.
fn turning_time(trip: Trip) -> Micros { min((trip.arrives_at - trip.leaves_at) / 3, minute) }

// The truck drives past the queue, and backs into the end of it, even while that's moving up.
fn Motion.drive_out(edit self, earlier: [Trip], trip: Trip) {
  queueing = place_in_queue(earlier, trip)
  joins = key_at(queueing, trip.arrives_at)
  @place.extend([
    Key { at: trip.leaves_at, x: plant_x, y: outward_y },
    Key { at: trip.arrives_at - turning_time(trip), x: joins.x + 60, y: outward_y },
    joins,
  ])
  @place.append(queueing.filter(key => key.at > trip.arrives_at))
  @heading.push(Key { at: trip.leaves_at, x: 0 })
}

// Where a truck belongs, whether or not it's there yet. It moves up as each truck ahead backs in.
fn place_in_queue(earlier: [Trip], trip: Trip) -> List<Key> {
  ahead = earlier.last_items(queue_places - 1)
  var keys = List<Key>()
  for index, other in ahead {
    keys.push(Key { at: backs_in_at(other), x: queue_x(ahead.size - index), y: queue_y })
    keys.push(Key { at: other.tipping_at, x: queue_x(ahead.size - index - 1), y: queue_y })
  }

  keys.push(Key { at: backs_in_at(trip), x: queue_x(0), y: queue_y })
  keys.push(Key { at: trip.tipping_at, x: tipping_x, y: queue_y })
  keys
}

fn backs_in_at(trip: Trip) -> Micros { trip.tipping_at - changeover }

fn Motion.drive_home(edit self, trip: Trip) {
  turn = turning_time(trip)
  @place.extend([
    Key { at: trip.emptied_at, x: tipping_x, y: queue_y },
    Key { at: trip.emptied_at + turn / 2, x: tipping_x + 30, y: outward_y + 14 },
    Key { at: trip.emptied_at + turn, x: tipping_x, y: homeward_y },
    Key { at: trip.back_at, x: plant_x, y: homeward_y },
  ])
  @heading.extend([
    Key { at: trip.emptied_at, x: 0 },
    Key { at: trip.emptied_at + turn, x: -180 },
    Key { at: trip.back_at, x: -180 },
  ])
}

// The load shrinks as the ledger says, and fades as it cools.
fn Motion.carry(edit self, night: Night, trip: Trip, size_kg: Int) {
  for at in [trip.loading_at, trip.leaves_at, trip.tipping_at, trip.emptied_at] {
    on_truck_kg = ledger.stock_of_load(trip, at).on_trucks_kg
    @fullness.push(Key { at, x: F64(on_truck_kg) / F64(size_kg) })
  }

  @heat.append(heaps.heat_keys(night.job, trip, trip.leaves_at, trip.emptied_at))
}

fn truck(film: Film, motion: Motion, number: Int) -> Html {
  load = heaps.heap(film, "<rect y='-12' width='42' height='24'/>", motion.fullness, motion.heat)
  body: Html = """
    <path d='M32 -10L74 -17V17L32 10Z' fill='url(#beam)'/>
    <rect x='-32' y='-14' width='46' height='28' rx='2' fill='#191b21' stroke='#aab3c5' stroke-width='2'/>
    <g transform='translate(-30)'>{load}</g>
    <rect x='16' y='-13' width='17' height='26' rx='5' fill='#e9ecf2'/>
    <path d='M27 -10v20' stroke='#27405f' stroke-width='4'/>
    """

  // The number doesn't turn with the truck, so that it can be read.
  numbered: Html = """
    {film.animate(:turn, motion.heading, body)}
    <circle r='8' fill='#e9ecf2'/><text class='badge' y='4'>{number}</text>
    """
  film.animate(:slide, motion.place, numbered)
}
