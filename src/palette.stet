// The colors that mean something: a hue for each costume, a shade of it for each role that wears
// it, and the warnings.
import colors { Color }
import ./plan { Plan }
import ./play { CostumeId, Play, RoleId }

pub const red = colors.rgb(198, 47, 37)
pub const amber = colors.rgb(154, 106, 8)
const gray = colors.rgb(125, 125, 125)

// Stepping by the golden angle keeps hues apart, however many there are.
const hue_step = 137.508

fn tint(costume: CostumeId, lightness: F64, chroma: F64) -> Color {
  hue = (255.0 + hue_step * F64(costume)).to_radians()
  colors.oklab(lightness, chroma * hue.cos(), chroma * hue.sin())
}

// This is always light enough for dark text.
pub fn fill(play: Play, role: RoleId) -> Color {
  costume = play.roles[role].costume
  earlier = play.roles[..role].count(other => other.costume == costume)
  shade = F64(earlier * 2 % 5)
  tint(costume, 0.78 + 0.032 * shade, 0.115 - 0.012 * shade)
}

// An uncast role is red. A cut one is gray, since nothing has to be done about it.
pub fn missing(plan: Plan, role: RoleId) -> Color {
  if plan.is_cut(role) { gray } else { red }
}

pub fn outline(play: Play, role: RoleId) -> Color { tint(play.roles[role].costume, 0.55, 0.12) }
