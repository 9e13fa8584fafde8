// Turns times in the plan into SVG animations, which play without any script.
import markup
import /src/units { Micros, second }

// The part of the night that's shown. A second on screen is `speedup` seconds of it.
pub data Film { from: Micros, until: Micros, speedup: Int, repeats: Bool }
  where from < until, speedup > 0

// A value at one time. It changes evenly between keys, and holds before the first and after the
// last.
pub data Key { at: Micros, x: F64, y: F64 = 0 }

pub type Effect =
  | slide    // by x and y
  | turn     // by x degrees
  | stretch  // to x times its width
  | fade     // to an opacity of x

// Draws `content` under an effect that follows `keys`, which are in order of time. A viewer that
// can't animate shows how it ends.
pub fn Film.animate(self, effect: Effect, keys: [Key], content: Html) -> Html {
  require keys.size > 0, every index in 1..keys.size { keys[index - 1].at <= keys[index].at }

  var shown: List<Key> = [key_at(keys, @from)]
  shown.append(keys.filter(key => @from < key.at < @until))
  shown.push(key_at(keys, @until))

  animation = @animation(effect, shown)
  last = value(effect, shown[shown.size - 1])
  if transform_name(effect) is some(name) {
    return "<g transform='{name}({last})'>{animation}{content}</g>"
  }

  "<g opacity='{last}'>{animation}{content}</g>"
}

// Shows `content` from a time on, and never hides it again.
pub fn Film.appear(self, at: Micros, content: Html) -> Html {
  @animate(:fade, [Key { at, x: 0 }, Key { at, x: 1 }], content)
}

// The value that `keys` give at a time.
pub fn key_at(keys: [Key], at: Micros) -> Key {
  passed = keys.partition_point(key => key.at <= at)
  if passed == 0 { return Key { ..keys[0], at } }
  before = keys[passed - 1]
  after = keys.get(passed) else return Key { ..before, at }
  share = F64(at - before.at) / F64(after.at - before.at)
  Key { at, x: before.x + (after.x - before.x) * share, y: before.y + (after.y - before.y) * share }
}

// Html takes no data in an animation's attributes. Only numbers and this module's words go in here.
fn Film.animation(self, effect: Effect, keys: [Key]) -> Html {
  tag = if transform_name(effect) is some(name) {
    "animateTransform attributeName='transform' type='{name}'"
  } else {
    "animate attributeName='opacity'"
  }

  span = F64(@until - @from)
  values = keys.map(key => value(effect, key)).join(";")
  times = keys.map(key => decimals(F64(key.at - @from) / span, 7)).join(";")
  seconds = decimals(span / F64(@speedup * second), 3)
  ending: Str = if @repeats { "repeatCount='indefinite'" } else { "fill='freeze'" }
  markup.any_html("<{tag} values='{values}' keyTimes='{times}' dur='{seconds}s' {ending}/>\n")
}

table transform_name(effect: Effect) -> Str? {
  :slide   => "translate"
  :turn    => "rotate"
  :stretch => "scale"
  :fade    => none
}

fn value(effect: Effect, key: Key) -> Text {
  match effect {
    :slide => "{number(key.x)} {number(key.y)}"
    :stretch => "{number(key.x)} 1"
    :turn => number(key.x)
    :fade => decimals(key.x, 4)
  }
}

// A coordinate, as short as it can be written.
pub fn number(x: F64) -> Text { decimals(x, 2) }

fn decimals(x: F64, places: Int) -> Text { x.to_fixed(places).without_trailing_zeros() }
