// The layers of rock under the plain. The pit cuts one wall through each.

pub const layer_count = 9

// Which layer, counted from the top.
pub type Level = Int where 0 <= it < layer_count

// How much copper there is in a rock, in parts per million.
pub type Grade = Int where 0 <= it <= 1_000_000

// `color` is written as in CSS. A layer with no copper is waste.
pub data Layer { name: Str, grade: Grade, color: u32 }

pub const layers: [Layer; layer_count] = [
  Layer { name: "Sandstone", grade: 0, color: 0xe9b765 },
  Layer { name: "Malachite", grade: 5_000, color: 0x3fb08f },
  Layer { name: "Red clay", grade: 0, color: 0xcf5a3c },
  Layer { name: "Azurite", grade: 24_000, color: 0x3f78d1 },
  Layer { name: "Chalk", grade: 0, color: 0xf1e8d6 },
  Layer { name: "Olivenite", grade: 8_000, color: 0x9db53c },
  Layer { name: "Slate", grade: 0, color: 0x5d6478 },
  Layer { name: "Rose marl", grade: 0, color: 0xec93a0 },
  Layer { name: "Bornite", grade: 36_000, color: 0x8d4fc9 },
]

pub fn is_ore(level: Level) -> Bool { layers[level].grade > 0 }

pub const ore_levels: List<Level> =
  List.filled_by(layer_count, level => Level(level)).filter(is_ore)
