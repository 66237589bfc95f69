// The lumpy fieldstone that a match is played with.
import random { Rng }
import ../wall/outline { Outline }

// Copes are the upright stones that finish the top of a wall.
pub type Kind = walling | cope

pub table Rock | label: Str {
  grit         | "gritstone"
  lime         | "limestone"
  whin         | "whinstone"
  iron         | "ironstone"
}

pub data Stone { key id: Int, kind: Kind, rock: Rock, shape: Outline, name: Text }

pub fn Stone.number(self) -> Int { @id + 1 }

// One side of a stone, as the millimetres by which it falls short of flat.
type Face { hump: F64, peak: F64, taper: F64, ripple: F64, phase: F64, corners: (Chip, Chip) }

// A corner that has been knocked off.
type Chip { mm: F64, columns: F64 }

pub fn dig_up(edit rng: Rng, id: Int, kind: Kind, name: Str) -> Stone {
  shape = match kind {
    :walling =>
      lump(edit rng, width: 13 + rng.below(28) + rng.below(14), height: 135 + rng.below(55))
    :cope => lump(edit rng, width: 14 + rng.below(6), height: 205 + rng.below(70))
  }

  rock = Rock.all[rng.weighted([4.0, 3.0, 2.0, 1.5]) else 0]
  Stone { id, kind, rock, shape, name }
}

fn lump(edit rng: Rng, width: Int, height: Int) -> Outline {
  (under, over) = (random_face(edit rng, width), random_face(edit rng, width))
  low = List.filled_by(width, i => under.shortfall(i, width))
  thickness = List.filled_by(width, i => Size(max(24, height - over.shortfall(i, width) - low[i])))
  Outline { low, thickness }
}

fn random_face(edit rng: Rng, width: Int) -> Face {
  is_humped = rng.chance(0.25)
  Face {
    hump: F64(width) * rng.float() * (if is_humped { 1.1 } else { 0.15 }),
    peak: rng.float() * 0.6 - 0.3,
    taper: F64(width) * (rng.float() - 0.5) * 0.5,
    ripple: 1.0 + rng.float() * 3.0,
    phase: rng.float() * 6.3,
    corners: (random_chip(edit rng, width), random_chip(edit rng, width)),
  }
}

fn Face.shortfall(self, column: Int, width: Int) -> Int {
  across = 2.0 * F64(column) / F64(width - 1) - 1.0
  worn = @corners.0.shortfall(column) + @corners.1.shortfall(width - 1 - column)
  lumps = @hump * (across - @peak).abs().pow(1.4) + @ripple * (F64(column) * 0.45 + @phase).sin()
  (worn + lumps + @taper * across).round().to_int_clamped()
}

fn random_chip(edit rng: Rng, width: Int) -> Chip {
  Chip { mm: 6.0 + rng.float() * 42.0, columns: 1.5 + rng.float() * F64(width) * 0.17 }
}

fn Chip.shortfall(self, from_end: Int) -> F64 {
  @mm * max(0.0, 1.0 - F64(from_end) / @columns).pow(1.5) + 8.0 * 0.4.powi(from_end)
}
