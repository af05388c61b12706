// Sparks, which fly from the torch, from a cut and out of the furnace. They aren't glass.
import math { tau }
import shading { Vec2, direction, noise, random, vec2 }

// `life` runs down from 1 to 0.
pub data Spark { at: Vec2, velocity: Vec2, life: F32 = 1.0, seconds_alight: F32 }

pub type Sparks { pub readonly alight: List<Spark>, seed: Int }

pub fn Sparks.new() -> Sparks { Sparks { alight: [], seed: 0 } }

fn Sparks.chance(edit self) -> F32 {
  @seed += 1
  random(@seed)
}

// Throws about `count` sparks, so a fraction gives one now and then.
pub fn Sparks.throw(edit self, count: F32, from: Vec2, speed: F32, spread: F32 = 0) {
  for _ in 0..(count + @chance()).to_int_clamped() {
    way = direction(@chance() * tau)
    velocity = way * (speed * (0.3 + @chance()))
    seconds_alight = (0.4 + @chance()) * (0.4 + 16 / speed)
    @alight.push(Spark { at: from + way * spread, velocity, seconds_alight })
  }
}

// The hot air slows each spark, and carries it upward.
pub fn Sparks.step(edit self, seconds: F32) {
  for edit spark in @alight {
    draft = vec2(-2, -7) + direction(noise(spark.at * 0.15) * 12) * 6
    spark.velocity = spark.velocity.mix(draft, 2.5 * seconds)
    spark.at += spark.velocity * seconds
    spark.life -= seconds / spark.seconds_alight
  }

  @alight.retain(spark => spark.life > 0)
}

test "sparks fly out, and then die" {
  var sparks = Sparks()
  sparks.throw(20, Vec2.zero(), 30)
  sparks.step(0.1)
  expect sparks.alight.count(spark => spark.at.length() > 0.2) == 20
  for _ in 0..20 { sparks.step(0.1) }
  expect sparks.alight.is_empty()
}
