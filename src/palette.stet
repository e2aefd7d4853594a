// The game's colors.
import extra/tui { Style }
import ./flower { Bud }

pub data Tint { red: u8, green: u8, blue: u8 }

pub const water = Tint { red: 16, green: 58, blue: 78 }

// These two stay blue, and distinct from the water, on a terminal with only 256 colors.
pub const ripple = Tint { red: 44, green: 104, blue: 140 }
pub const shadow = Tint { red: 22, green: 82, blue: 118 }

pub const foam = Tint { red: 176, green: 218, blue: 230 }
pub const stone = Tint { red: 146, green: 146, blue: 136 }
pub const saucer = Tint { red: 150, green: 92, blue: 62 }
pub const reed = Tint { red: 84, green: 140, blue: 84 }
pub const leaf = Tint { red: 112, green: 200, blue: 84 }
pub const pollen = Tint { red: 252, green: 232, blue: 120 }
pub const shell = Tint { red: 214, green: 30, blue: 36 }
pub const ink = Tint { red: 20, green: 20, blue: 26 }
pub const rim = Tint { red: 74, green: 70, blue: 66 }
pub const slate = Tint { red: 34, green: 36, blue: 42 }
pub const muted = Tint { red: 150, green: 156, blue: 164 }
pub const cream = Tint { red: 250, green: 246, blue: 234 }

// A terminal with only 16 colors shows the water as cyan, so no dye may be cyan, or fade to it.
const dyes = [
  Tint { red: 244, green: 114, blue: 170 },
  Tint { red: 246, green: 184, blue: 56 },
  Tint { red: 170, green: 138, blue: 250 },
  Tint { red: 124, green: 230, blue: 85 },
]

type Percent = Int where 0 <= it <= 100

pub fn Tint.mixed_with(self, other: Tint, share: Percent) -> Tint {
  Tint {
    red: mix(@red, other.red, share),
    green: mix(@green, other.green, share),
    blue: mix(@blue, other.blue, share),
  }
}

fn mix(a: u8, b: u8, share: Percent) -> u8 { u8((Int(a) * (100 - share) + Int(b) * share) / 100) }

// Each flower of a basin has its own dye, which is paler on thin paper.
pub fn paper(bud: Bud) -> Tint {
  dye = dyes[(Int(bud.name) - Int('A')).floor_mod(dyes.size)]
  match bud.paper {
    :thin => dye.mixed_with(cream, 55)
    :thick => dye
  }
}

pub fn Tint.on(self, background: Tint, bold: Bool = false) -> Style {
  Style {
    color: :rgb(@red, @green, @blue),
    background: :rgb(background.red, background.green, background.blue),
    bold,
  }
}

// Picks out the crease that's counting down.
pub fn soaking(tint: Tint) -> Style { ink.on(cream.mixed_with(tint, 50), bold: true) }
