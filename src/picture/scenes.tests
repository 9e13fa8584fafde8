// Draws whole pictures for the tests, and measures things in them against the road that's drawn.
import /src/job { Job }
import /src/night { Night }
import /src/plan { Plan }
import /src/samples { Everyday, EverydayHaste, night_at_percent }
import /src/speeds { Speeds }
import /src/units { Micros, second }
import ./layout
import ./page { Playback }
import ./viewer { Area, Shape, Svg }

type Speedup = Int where 1 <= it <= 10

// An everyday job, with how much it's hurried and how fast its film plays.
pub data Scene { everyday: Everyday, haste_percent: EverydayHaste, speedup: Speedup }

// Its hurried night has stops, and its steady one has a row that's cold in only some lanes.
pub const eventful = Scene {
  everyday: Everyday {
    length: 148,
    width_cm: 370,
    trucks: [14, 12],
    haul: 15,
    hopper: 8,
    cooling: 5,
    passes: 4,
    rollers: Speeds { speeds: [4.5, 4] },
  },
  haste_percent: 300,
  speedup: 10,
}

// One night's half of a picture.
pub data Panel { name: Text, night: Night, svg: Svg, from: Micros, speedup: Int }

pub fn Scene.job(self) -> Job { @everyday.job() }

pub fn Scene.panels(self) -> List<Panel> { @panels_of(@job()) }

// For a job that's beyond a scene's ranges.
pub fn Scene.panels_of(self, job: Job) -> List<Panel> {
  steady = night_at_percent(job, 100)
  hurried = night_at_percent(job, @haste_percent)
  svg = Svg.read(page.draw(Plan.whole(steady), hurried, Playback { speedup: @speedup }))

  // The film starts four minutes before the first truck arrives.
  from = max(steady.trips[0].arrives_at - 240 * second, 0)
  [
    Panel { name: "Steady", night: steady, svg, from, speedup: @speedup },
    Panel { name: "Hurried", night: hurried, svg, from, speedup: @speedup },
  ]
}

// The picture writes a time to seven places, as a share of a film that's at most three days long
// here, and writes how long the film plays to a thousandth of a second.
pub const blink = second / 50

// It writes a place to a hundredth of a pixel, and a few of those may add up.
pub const hair = 0.03

// What the panel shows at a time in the night, or with no time, to a viewer that can't animate.
pub fn Panel.frame(self, at: Micros?) -> List<Shape> {
  shapes = @svg.frame(at.map(time => F64(time - @from) / F64(@speedup * second)))
  first = shapes.find_where(shape => shape.text.starts_with("{@name}: ")) else panic("no heading")
  size = shapes[first..].find_where(
    shape => is_heading(shape) and not shape.text.starts_with(@name)
  ) else panic("nothing follows the panel")
  copy shapes[first..first + size]
}

fn is_heading(shape: Shape) -> Bool {
  shape.class == "heading" or shape.text.starts_with("Paver speed")
}

// A time past the end of the film, which gives its last frame.
pub fn Panel.ended_at(self) -> Micros { @night.rolled_at() + 100 * 3600 * second }

// The road is drawn twice: in the overhead view, and shrunk to a strip below it.
pub data Road { area: Area, job: Job, is_strip: Bool }

pub fn Panel.roads(self, frame: [Shape]) -> List<Road> {
  mats = frame.filter(shape => shape.group == "mat-{@name}" and shape.fill == layout.cooled)
  expect mats.map(mat => mat.is_copy) == [false, true]
  mats.map(mat => Road { area: mat.area, job: @night.job, is_strip: mat.is_copy })
}

pub fn Road.shapes_of(self, frame: [Shape], class: Str) -> List<Shape> {
  frame.filter(shape => shape.class == class and shape.is_copy == @is_strip)
}

pub fn Road.x(self, meters: F64) -> F64 { @area.left + @area.width() * meters / F64(@job.length) }

pub fn Road.x_after(self, laid_kg: Int) -> F64 {
  @area.left + @area.width() * F64(laid_kg) / F64(@job.total_kg())
}

pub fn Road.y(self, centimeters: Int) -> F64 {
  @area.top + @area.height() * F64(centimeters) / F64(@job.width.units)
}

// The strip magnifies the rounding of a short road.
pub fn Road.hair(self) -> F64 { hair * max(@area.width() / F64(@job.length) / 5, 1) }

pub fn Road.is_at(self, x: F64, expected: F64) -> Bool { (x - expected).abs() <= @hair() }

// A few of a list's items, from its start, its middle and its end.
pub fn spread(numbers: [Int]) -> List<Int> {
  if numbers.size <= 3 { return copy numbers }
  [numbers[0], numbers[numbers.size / 2], numbers[numbers.size - 1]]
}
