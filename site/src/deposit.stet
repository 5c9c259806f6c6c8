// How the jade lies in a boulder: in veins, clouds and pockets, or in a layer under the rind.
import random { Rng }
import ./noise { noise, ragged_noise }
import ./vector { Vector, random_direction, vector }

// Each habit leans on one kind of jade, and so misleads the saw in its own way.
pub table Habit | label: Str {
  veined        | "veined"
  clouded       | "clouded"
  pocketed      | "pocketed"
  hearted       | "green-hearted"
  skin_deep     | "skin-deep"
}

type Body =
  | vein(normal: Vector, offset: F64, half_width: F64)
  | pocket(center: Vector, radius: F64)
  | cloud(thickens_toward: Vector, density: F64)
  | skin(thickens_toward: Vector, thickness: F64)

pub type Deposit { pub readonly habit: Habit, bodies: List<Body>, noise_origin: Vector }

pub fn Deposit.random(edit rng: Rng) -> Deposit {
  habit = Habit.all[rng.below(Habit.all.size)]
  var bodies = main_bodies(edit rng, habit)

  // Every stone has a trace of each kind too, so that one face doesn't give its habit away.
  bodies.push(:vein(random_direction(edit rng), between(edit rng, -18.0, 18.0), 0.7))
  bodies.push(random_pocket(edit rng, between(edit rng, 4.0, 7.0)))
  bodies.push(:cloud(random_direction(edit rng), -0.55))
  Deposit { habit, bodies, noise_origin: random_direction(edit rng) * 500.0 }
}

fn main_bodies(edit rng: Rng, habit: Habit) -> List<Body> {
  richness = rng.float()
  grain = random_direction(edit rng)
  match habit {
    :veined => List.filled_by(3, place => {
      normal = (grain + random_direction(edit rng) * 0.2).normalize_or_zero()
      offset = 16.0 * F64(place - 1) + between(edit rng, -6.0, 6.0)
      Body.vein(normal, offset, 0.8 + (1.5 + 5.0 * richness) * rng.float())
    })
    :clouded => [:cloud(grain, 0.5 * richness - 0.36)]
    :pocketed => List.filled_by(5, _ => {
      random_pocket(edit rng, between(edit rng, 4.0, 11.0) + 8.0 * richness)
    })
    :hearted => [:pocket(grain * 6.0, 10.0 + 15.0 * richness)]
    :skin_deep => [:skin(grain, 7.0 * richness - 2.0)]
  }
}

fn random_pocket(edit rng: Rng, radius: F64) -> Body {
  :pocket(random_direction(edit rng) * between(edit rng, 12.0, 27.0), radius)
}

fn between(edit rng: Rng, low: F64, high: F64) -> F64 { low + (high - low) * rng.float() }

// About how many cells this point is inside the jade, or negative if it's outside.
pub fn Deposit.jade_at(self, point: Vector, below_rind: F64) -> F64 {
  broad = point / 19.0 + @noise_origin
  folded = point + vector(noise(broad), noise(broad + 41.3), noise(broad - 27.7)) * 5.5
  mist = ragged_noise(folded / 13.0 - @noise_origin)
  var deepest = -99.0
  for body in @bodies {
    depth = match body {
      :vein(normal, offset, half_width) =>
        half_width * (1.0 + mist) + mist - (normal.dot(folded) - offset).abs()
      :pocket(center, radius) => radius - 3.0 * mist - (folded - center).length()
      :cloud(toward, density) => 11.0 * (mist + density + toward.dot(point) / 80.0)
      :skin(toward, thickness) => thickness + 0.3 * toward.dot(folded) - 4.0 * mist - below_rind
    }

    deepest = max(deepest, depth)
  }

  deepest + 1.1 * ragged_noise(point / 4.5 + @noise_origin)
}
