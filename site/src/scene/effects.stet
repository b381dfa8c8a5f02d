// Smoke, sparks, rubble and floating scores.
import browser
import math { tau }
import random { Rng }
import ../rules/events { VoyageEvent }
import ../rules/letters { Shape }
import ./inks { bump_ink, hurt_ink, ink_of }
import ./paint { Pen }
import ./world { coin_y, lantern_y, left_of, middle_of, strike_y, waterline }

table Kind | count: Int | speed: F64 | gravity: F64 | radius: F64 | lifetime: F64 {
  smoke    | 3          | 9.0        | -6.0         | 4.5         | 1.1
  bubble   | 5          | 16.0       | -45.0        | 1.8         | 0.8
  spark    | 22         | 85.0       | 40.0         | 1.7         | 0.9
  rubble   | 14         | 90.0       | 320.0        | 2.4         | 0.6
  firework | 46         | 75.0       | 22.0         | 2.0         | 2.4
  points   | 1          | 0.0        | -34.0        | 0.0         | 1.3
}

type Particle {
  kind: Kind,
  color: Text,
  text: Text,
  x: F64,
  y: F64,
  speed_x: F64,
  speed_y: F64,
  age: F64 = 0.0,
}

pub type Effects { particles: List<Particle> = [], rng: Rng, jolt: F64 = 0.0 }

pub fn Effects.new() -> Effects { Effects { rng: random.new(1) } }

pub fn Effects.show(edit self, event: VoyageEvent) {
  x = middle_of(event.column)
  match event.what {
    :moved(:deep) | :sank => @burst(:bubble, "#c9f4ff", x, 42.0)
    :moved(_) => @burst(:smoke, "#ffffff38", x - 30.0, -43.0)
    :caught(prize) => {
      y = if prize == :lantern { lantern_y } else { coin_y }
      @burst(:spark, "#ffe066", x, y)
      @burst(:points, ink_of(prize.caught_by), x + 30.0, y, text: "+{prize.points}")
    }
    :knocked(shape) => {
      @burst(:rubble, hurt_ink, x, strike_y(shape))
      @jolt = 7.0
    }
    :bumped => @burst(:bubble, bump_ink, left_of(event.column), waterline)
    :finished_word(points) => @burst(:points, ink_of(:small), x, -58.0, text: "+{points}")
    :arrived => for i, shape in Shape.all {
      @burst(:firework, ink_of(shape), x + 60.0 + F64(i) * 80.0, -120.0 - F64(i % 2) * 45.0)
    }
  }
}

fn Effects.burst(edit self, kind: Kind, color: Str, x: F64, y: F64, text: Str = "") {
  for _ in 0..kind.count {
    angle = @rng.float() * tau
    speed = kind.speed * (0.3 + @rng.float() * 0.7)
    (speed_x, speed_y) = (angle.cos() * speed, angle.sin() * speed)
    @particles.push(Particle { kind, color, text, x, y, speed_x, speed_y })
  }
}

pub fn Effects.advance(edit self, seconds: F64) {
  for edit particle in @particles { particle.age += seconds }
  @particles.retain(particle => particle.age < particle.kind.lifetime)
  @jolt *= (-8.0 * seconds).exp()
}

// How far a knock has thrown the camera at this moment.
pub fn Effects.shake(self, seconds: F64) -> F64 { @jolt * (seconds * 55.0).sin() }

pub fn Effects.draw(self, pen: Pen) {
  for particle in @particles {
    (kind, age) = (particle.kind, particle.age)
    x = particle.x + particle.speed_x * age
    y = particle.y + particle.speed_y * age + kind.gravity * age * age / 2.0
    pen.global_alpha = 1.0 - (age / kind.lifetime).powi(2)
    if kind == :points {
      paint.label(pen, "#000000", "bold 18px sans-serif", particle.text, x + 1.0, y + 1.5)
      paint.label(pen, particle.color, "bold 18px sans-serif", particle.text, x, y)
    } else {
      paint.disc(pen, particle.color, x, y, kind.radius)
    }
  }

  pen.global_alpha = 1
}
