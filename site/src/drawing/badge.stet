// A summit's numbered disc, which looks the same on the chart and in the view.
import browser
import ../rules/island { Summit }
import ./sheet { Pixel, Sheet, paper }

pub const badge_radius = 9.0

const badge_colors: List<Literal> = [
  "#26221f", "#1763a6", "#26753a", "#7b3fa0", "#9a5b00", "#b02a6f",
]

pub fn badge_color(summit: Summit) -> Literal {
  badge_colors[(summit.number - 1) % badge_colors.size]
}

// A hidden summit's badge is hollow.
pub fn draw_badge(sheet: Sheet, summit: Summit, at: Pixel, is_hidden: Bool = false) {
  claim before write_figure(_, figure, center, _) {
    figure == "{summit.number}" and identical(center, at)
  }

  claim write_figure.calls.size == 1

  color: Str = badge_color(summit)
  (face, figure) = if is_hidden { (paper, color) } else { (color, paper) }
  sheet.circle(at, badge_radius)
  sheet.fill(face)
  sheet.stroke(figure, 1.5)
  write_figure(sheet, "{summit.number}", at, figure)
}

// A claim can't name the browser's own calls, so it names this one.
fn write_figure(sheet: Sheet, figure: Str, center: Pixel, color: Str) {
  sheet.pen.font = "bold 12px system-ui, sans-serif"
  sheet.pen.fill_style = color
  sheet.pen.fill_text(figure, center.x, center.y + 0.5)
}
