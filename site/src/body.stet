// Where an insect is and how it moves. It either walks the way it faces, or hops.
import shading { Vec2, clamp, direction, mix }
import ./field
import ./ticks

pub const ticks_in_hop = 11
const hop_speed: F32 = 13

// `was_at` is its place a tick ago, and `paces` is how far it has walked, which swings its legs.
pub data Body {
  at: Vec2,
  was_at: Vec2,
  facing: Vec2,
  speed: F32 = 0,
  paces: F32 = 0,
  hop_ticks: u8 = 0,
}

pub fn Body.new(at: Vec2, facing: Vec2) -> Body { Body { at, was_at: at, facing } }

// Its place at a moment that's `between` the last two ticks, from 0 to 1.
pub fn Body.place(self, between: F32) -> Vec2 { @was_at.mix(@at, between) }

pub fn Body.is_hopping(self) -> Bool { @hop_ticks > 0 }

pub fn Body.hop(edit self, toward: Vec2) {
  if @is_hopping() { return }
  @facing = toward.normalize() else @facing
  @hop_ticks = ticks_in_hop
}

// Moves on by a tick, as near to the wanted velocity as legs allow. A hop can't be steered.
pub fn Body.move(edit self, wanted: Vec2) {
  @was_at = @at
  if @is_hopping() {
    @hop_ticks -= 1
    @advance(hop_speed * ticks.seconds)
    return
  }

  @turn_toward(wanted)
  @speed = mix(@speed, wanted.length(), 0.25)
  @paces += @speed * ticks.seconds
  @advance(@speed * ticks.seconds)
}

fn Body.turn_toward(edit self, wanted: Vec2) {
  sharpest = min(wanted.length() * 0.15, 0.22)
  angle = @facing.cross(wanted).atan2(@facing.dot(wanted))
  @facing = @facing.rotate(direction(clamp(angle * 0.4, -sharpest, sharpest))).normalize_or_zero()
}

// An insect that runs into the rim turns back toward the middle.
fn Body.advance(edit self, distance: F32) {
  ahead = @at + @facing * distance
  if field.is_inside(ahead) { @at = ahead } else { @turn_toward(@at * -1) }
}
