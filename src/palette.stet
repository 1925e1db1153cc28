// A hue for each costume, and a shade of it for each role that wears it.
import colors { Color }
import ./play { CostumeId, Play, RoleId }

// Stepping by the golden angle keeps hues apart, however many there are.
const hue_step = 137.508

fn tint(costume: CostumeId, lightness: F64, chroma: F64) -> Color {
  hue = (255.0 + hue_step * F64(costume)).to_radians()
  colors.oklab(lightness, chroma * hue.cos(), chroma * hue.sin())
}

// This is always light enough for dark text.
pub fn fill(play: Play, role: RoleId) -> Color {
  costume = play.roles[role].costume
  earlier = play.roles[..role].count(other => other.costume == costume)
  shade = F64(earlier * 2 % 5)
  tint(costume, 0.78 + 0.032 * shade, 0.115 - 0.012 * shade)
}

// An uncast role is red. A cut one is gray, since nothing has to be done about it.
pub fn missing(play: Play, role: RoleId) -> Color {
  if play.roles[role].rank == :optional {
    colors.rgb(125, 125, 125)
  } else {
    colors.rgb(198, 47, 37)
  }
}

pub fn outline(play: Play, role: RoleId) -> Color { tint(play.roles[role].costume, 0.55, 0.12) }
