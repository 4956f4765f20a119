// Cuts the window's sky, sun and river into shards of glass. The window is 360 wide and 540 high.
import math { tau }
import random

pub data Shard { outline: Text, hue: Int, saturation: Int, lightness: Int }

pub const sun_x = 180.0
pub const sun_y = 150.0

// A ring of the sky, which reaches `radius` from the sun.
data Band { radius: F64, hue: Int, saturation: Int, lightness: Int }

const bands = [
  Band { radius: 112.0, hue: 24, saturation: 92, lightness: 62 },
  Band { radius: 146.0, hue: 356, saturation: 76, lightness: 68 },
  Band { radius: 180.0, hue: 322, saturation: 48, lightness: 64 },
  Band { radius: 216.0, hue: 268, saturation: 48, lightness: 66 },
  Band { radius: 400.0, hue: 218, saturation: 68, lightness: 66 },
]

// The point at this distance from the sun, and this part of a turn around it.
fn around_sun(radius: F64, turn: F64) -> Text {
  x = sun_x + radius * (turn * tau).sin()
  y = sun_y - radius * (turn * tau).cos()
  "{x.to_fixed(1)} {y.to_fixed(1)}"
}

// Each shard runs all the way to the sun, so the outer rings come first and the others cover them.
fn cut_sky() -> List<Shard> {
  var rng = random.new(7), shards = List<Shard>()
  for band in bands.reversed() {
    for ray in 0..24 {
      from = around_sun(band.radius, F64(ray) / 24.0)
      to = around_sun(band.radius, F64(ray + 1) / 24.0)
      shards.push(Shard {
        outline: "M{sun_x} {sun_y}L{from}L{to}Z",
        hue: band.hue + rng.between(-9, 9),
        saturation: band.saturation,
        lightness: band.lightness + rng.between(-7, 7),
      })
    }
  }

  shards
}

// A star of twelve kites, turned by `offset` of a point.
fn cut_star(radius: F64, offset: F64, hue: Int, lightness: Int) -> List<Shard> {
  List.filled_by(12, point => {
    middle = F64(point) + offset
    before = around_sun(radius * 0.73, (middle - 0.5) / 12.0)
    tip = around_sun(radius, middle / 12.0)
    after = around_sun(radius * 0.73, (middle + 0.5) / 12.0)
    outline = "M{sun_x} {sun_y}L{before}L{tip}L{after}Z"
    Shard { outline, hue, saturation: 100, lightness: lightness + point % 2 * 7 }
  })
}

// The waves overlap like the scales of a fish.
fn cut_river() -> List<Shard> {
  var rng = random.new(11), shards = List<Shard>()
  for row in 0..5 {
    for column in 0..8 {
      shards.push(Shard {
        outline: "M{column * 52 - row % 2 * 26} {458 + row * 15}q26 -15 52 0v18h-52Z",
        hue: 182 + row * 7 + rng.between(-7, 7),
        saturation: 68,
        lightness: 58 - row * 5 + rng.between(-6, 6),
      })
    }
  }

  shards
}

pub const sky = cut_sky()
pub const sun = cut_star(80.0, 0.0, 39, 58) + cut_star(58.4, 0.5, 47, 68)
pub const river = cut_river()
