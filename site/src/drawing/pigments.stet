// Inscriptions were often painted. These are dark enough to read on every rock, and on paper.
const colors: [Literal; 12] = [
  "#b3261a", "#1d56b0", "#1f7030", "#7d2fa3", "#a85200", "#00707c",
  "#b81c6e", "#5f6a00", "#3a2f9e", "#7a1430", "#16405c", "#0b4d36",
]

pub fn pigment_color(pigment: Size) -> Literal { colors[pigment % colors.size] }
