// The crust as it really is: the layered model, with smooth lumps that the locator isn't told of.
import extra/perlin
import ./geometry { Point }
import ./model { Model, RockVelocity, Velocity }
import ./placed_lumps { PlacedLump, PlacedLumps, pull_of }

pub type Percent = Decimal(2)
pub type Strength = Percent where 0 <= it <= 100

// The distance from one fast random lump to the next, from a metre to the Earth's circumference.
pub type LumpSize = F64 where 0.001 <= it <= 40_000.0

pub data RandomLumps { size: LumpSize, seed: u64 }

pub data Lumps { strength: Strength, random: RandomLumps?, placed: PlacedLumps = PlacedLumps([]) }
pub data Crust { model: Model, lumps: Lumps }

// How far a place is toward the slowest or the fastest that the strength allows, in millionths.
const full_swing = 1_000_000

type Swing = Int where -full_swing <= it <= full_swing

fn RandomLumps.swing_at(self, point: Point) -> Swing {
  noise = perlin.Noise { grid_spacing: @size, seed: @seed }
  value = noise.sample_3d(point.east, point.north, point.depth)
  (value * F64(full_swing)).to_int(-full_swing, full_swing) else panic("noise is from -1 to 1")
}

spec fn swing_for(random: RandomLumps?, pull: Int, point: Point) -> Int {
  max(min((random?.swing_at(point) else 0) + pull / 10_000, full_swing), -full_swing)
}

// Lumps can add up to more than the strength, which bounds a velocity all the same. Only the total
// is held to it, so that one lump can still cancel another.
inline fn Lumps.swing_at(self, near: [PlacedLump], point: Point) -> Swing {
  claim result == swing_for(@random, pull_of(near, point), point)

  random = @random?.swing_at(point) else 0
  if near.is_empty() { return random }
  (random + near.sum(lump => lump.pull_at(point)) / 10_000).clamp(-full_swing, full_swing)
}

spec fn is_within(velocity: Velocity, plain: Velocity, strength: Percent) -> Bool {
  // A Percent's units are ten-thousandths of the whole.
  10_000 * velocity.units <= (10_000 + strength.units) * plain.units
    and 10_000 * velocity.units >= (10_000 - strength.units) * plain.units
}

// Both divisions round toward zero, and so toward the plain velocity.
fn perturb(plain: RockVelocity, floor: RockVelocity, strength: Strength, swing: Swing) -> Velocity {
  require plain >= floor
  claim is_within(result, plain, strength)
  claim result >= floor

  // The bounds are no tighter than was asked: a full swing comes within one unit of each.
  claim if swing == full_swing { not is_within(result + 0.000001, plain, strength) }
  claim if swing == -full_swing {
    result == floor or not is_within(result - 0.000001, plain, strength)
  }

  largest_change = plain.units * strength.units / 10_000
  max(Velocity.units(plain.units + largest_change * swing / full_swing), floor)
}

// The perturbed velocity at a place, as rays and plots ask for it. The caller finds the placed
// lumps that are `near`, and the place has to be outside all the others. The caller also names the
// layer, since a head wave runs along a boundary, in the layer below it.
// This and `swing_at` are inline since they run for every pixel, and for every step of a ray.
pub inline fn Crust.velocity_among(
  self,
  near: [PlacedLump],
  layer: Size,
  point: Point,
) -> Velocity {
  require layer < @model.layers.size
  claim is_within(result, @model.layers[layer].velocity, @lumps.strength)
  claim result >= @model.floor and result > 0
  claim if @lumps.strength == 0 { result == @model.layers[layer].velocity }

  swing = @lumps.swing_at(near, point)
  perturb(@model.layers[layer].velocity, @model.floor, @lumps.strength, swing)
}

// The slow reference for proofs and tests, which asks every placed lump. The program never runs it.
pub fn Crust.reference_velocity(self, layer: Size, point: Point) -> Velocity {
  require layer < @model.layers.size
  claim is_within(result, @model.layers[layer].velocity, @lumps.strength)
  claim result >= @model.floor

  // No lump stops a wave, even at full strength, and a strength of 0 hides nothing.
  claim result > 0
  claim if @lumps.strength == 0 { result == @model.layers[layer].velocity }

  @velocity_among(@lumps.placed.list, layer, point)
}

// Whether two crusts differ only in their placed lumps, which were combined from these lists.
spec fn differ_by(crust: Crust, lumps: [PlacedLump], other: Crust, others: [PlacedLump]) -> Bool {
  identical(crust.model, other.model)
    and crust.lumps.strength == other.lumps.strength
    and identical(crust.lumps.random, other.lumps.random)
    and every point: Point {
      pull_of(crust.lumps.placed.list, point) == pull_of(lumps, point)
        and pull_of(other.lumps.placed.list, point) == pull_of(others, point)
    }
}

spec fn is_beyond(lump: PlacedLump, point: Point) -> Bool {
  gap = point - lump.centre
  gap.east * gap.east + gap.north * gap.north + gap.depth * gap.depth >= lump.radius * lump.radius
}

// A placed lump changes no velocity at or beyond its radius.
pub proof fn lump_ends_at_its_radius(
  crust: Crust,
  other: Crust,
  lumps: [PlacedLump],
  lump: PlacedLump,
  layer: Size,
  point: Point,
) {
  require differ_by(crust, lumps, other, lumps + [lump]), is_beyond(lump, point)
  require layer < crust.model.layers.size
  claim if crust.reference_velocity(layer, point) returns this
      and other.reference_velocity(layer, point) returns that {
    this == that
  }

  prove pull_of(crust.lumps.placed.list, point) == pull_of(other.lumps.placed.list, point)
}

// The order of the lumps changes no velocity.
pub proof fn order_of_lumps_is_ignored(
  crust: Crust,
  other: Crust,
  lumps: [PlacedLump],
  reordered: [PlacedLump],
  layer: Size,
  point: Point,
) {
  require differ_by(crust, lumps, other, reordered), is_permutation(lumps, reordered)
  require layer < crust.model.layers.size
  claim if crust.reference_velocity(layer, point) returns this
      and other.reference_velocity(layer, point) returns that {
    this == that
  }
}
