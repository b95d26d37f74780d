// The stripes and checks that the old cloths are woven in.
import shading { Rgb, abs, modulo, srgb }

// The cloth has a broad stripe every `period` cells, with a pinstripe on each side of it. Those
// run down it, and they also run across as strongly as `checks` says.
pub data Pattern {
  ground: Rgb,
  stripe: Rgb,
  pinstripe: Rgb,
  period: F32,
  breadth: F32,
  checks: F32,
}

pub const patterns: List<Pattern> = [
  striped(0xdcd0b8, 0x8497a6, 0xbc8d7e, 22, 3, 1),  // A linen tea towel.
  striped(0x4c6280, 0x3a4c69, 0x94a2ae, 9, 2, 0),   // Indigo work cloth.
  striped(0xe2dccb, 0x9aa88f, 0xe2dccb, 10, 5, 1),  // Gingham.
  striped(0xd8cfbd, 0x70747c, 0x8d9096, 8, 1, 0),   // Mattress ticking.
  striped(0x8f877c, 0x6b6763, 0xc2b393, 26, 9, 1),  // A blanket.
]

fn striped(
  ground: u32,
  stripe: u32,
  pinstripe: u32,
  period: F32,
  breadth: F32,
  checks: F32,
) -> Pattern {
  Pattern {
    ground: srgb(ground),
    stripe: srgb(stripe),
    pinstripe: srgb(pinstripe),
    period,
    breadth,
    checks,
  }
}

// The color of the thread that's this many cells from the cloth's middle.
pub fn Pattern.dye(self, offset: F32) -> Rgb {
  past_stripe = abs(modulo(offset, @period) - @period / 2) - @breadth / 2
  if past_stripe < 0 { @stripe } else if 1 < past_stripe < 1.5 { @pinstripe } else { @ground }
}
