// Moths, which keep the mender in work when nobody is rubbing the cloth.
import math { tau }
import random { Rng }
import shading { Vec2, direction, noise, saturate, vec2 }
import ./abrasion
import ./mending/survey
import ./rules/bench { Scuff }
import ./rules/cloth { Cloth }
import ./stage

const flying_speed: F32 = 26
const crawling_speed: F32 = 1.7
const seconds_between_bites: F32 = 0.25
const longest_step: F32 = 0.05

// A moth takes off when the pointer or the needle comes this close.
const shy_distance: F32 = 8

pub type Errand = arriving | feeding | leaving

// `appetite` is the seconds that it has left to feed, and `bite` is the radius of what it eats.
// `height` is 0 on the cloth and 1 in full flight.
pub data Moth {
  at: Vec2,
  goal: Vec2,
  appetite: F32,
  bite: F32,
  heading: Vec2 = vec2(0, 1),
  errand: Errand = :arriving,
  height: F32 = 1,
  age: F32 = 0,
  chewing: F32 = 0,
}

// `lull` is the seconds until the next one may come.
pub type Moths { pub readonly all: List<Moth> = [], rng: Rng, lull: F32 = 3 }

pub fn Moths.new(seed: Int) -> Moths { Moths { rng: random.new(seed) } }

// Sends for a moth if it's time for one.
pub fn Moths.lure(edit self, seconds: F32, cloth: Cloth, threats: [Vec2]) {
  @lull -= seconds
  if @lull > 0 { return }
  @lull = @between(6, 13)

  size = vec2(F32(cloth.width), F32(cloth.height))
  places = List.filled_by(14, _ => vec2(@between(6, size.x - 7), @between(6, size.y - 7)))
  goal = places.max_by(place => appeal(cloth, place, threats)) else panic("there are places")
  at = goal + direction(@between(0, tau)) * size.length()
  @all.push(Moth { at, goal, appetite: @between(2, 6), bite: @between(2.6, 5.2) })
}

fn Moths.between(edit self, low: F32, high: F32) -> F32 {
  shading.mix(low, high, F32(@rng.float()))
}

// Moths like peace best, and then plenty of the old fabric.
fn appeal(cloth: Cloth, place: Vec2, threats: [Vec2]) -> (Bool, Int) {
  food = survey.disc(7).count(((right, down)) => {
    spot = stage.spot_at(place + vec2(F32(right), F32(down)))
    cloth.has(spot) and not cloth.at(spot).is_darned
  })

  (threats.all(threat => (threat - place).length() > 28), food)
}

pub fn Moths.shoo(edit self) {
  for edit moth in @all { moth.take_off() }
}

pub fn Moths.shoo_one(edit self, moth: Size) { @all[moth].take_off() }

// Those that haven't landed yet go back the way that they came.
pub fn Moths.turn_back(edit self) {
  for edit moth in @all {
    if moth.errand != :arriving { continue }
    (moth.errand, moth.goal) = (:leaving, moth.at + (moth.at - moth.goal).normalize_or_zero() * 220)
  }
}

// What one moth would eat in a step. `moth` is its position in `all`, until the next step.
pub data Meal { moth: Size, scuffs: List<Scuff> }

pub fn Moths.step(edit self, seconds: F32, threats: [Vec2]) -> List<Meal> {
  @all.retain(moth => moth.errand != :leaving or not moth.has_arrived())

  var meals = List<Meal>()
  steps = (seconds / longest_step).ceil().to_int_clamped(0, 100)
  for k, edit moth in @all {
    var scuffs = List<Scuff>()
    for _ in 0..steps { scuffs += moth.step(seconds / F32(steps), threats) }
    if not scuffs.is_empty() { meals.push(Meal { moth: k, scuffs }) }
  }

  meals
}

fn Moth.has_arrived(self) -> Bool { (@goal - @at).length() < 1 }

fn Moth.step(edit self, seconds: F32, threats: [Vec2]) -> List<Scuff> {
  @age += seconds
  if @errand != :feeding {
    @fly(seconds)
  } else if @appetite <= 0 or threats.any(threat => (threat - @at).length() < shy_distance) {
    @take_off()
  } else {
    return @feed(seconds)
  }

  []
}

fn Moth.take_off(edit self) {
  if @errand != :leaving { (@errand, @goal) = (:leaving, @at + @heading * 220) }
}

// How far it feels like turning just now, from -1 to 1.
fn Moth.whim(self, rate: F32) -> F32 { 2 * noise(vec2(@age * rate, @bite * 50)) - 1 }

// It flies wildly, and steadies as it comes in to land.
fn Moth.fly(edit self, seconds: F32) {
  far = saturate((@goal - @at).length() / 16)
  wanted = (@goal - @at).normalize_or_zero().rotate(direction(@whim(2.2) * 1.7 * far))
  @heading = @heading.mix(wanted, seconds * 9).normalize_or_zero()
  @at += wanted * (flying_speed * (0.25 + 0.75 * far) * seconds)
  @height = min(@height + 2 * seconds, far)
  if @errand == :arriving and @has_arrived() { (@errand, @height) = (:feeding, 0) }
}

fn Moth.feed(edit self, seconds: F32) -> List<Scuff> {
  @heading = @heading.rotate(direction(@whim(0.8) * 2 * seconds))
  @at += @heading * (crawling_speed * seconds)
  @appetite -= seconds
  @chewing += seconds
  if @chewing < seconds_between_bites { return [] }
  @chewing -= seconds_between_bites
  abrasion.scuffs_around(@at + @heading, @bite, 420)
}
