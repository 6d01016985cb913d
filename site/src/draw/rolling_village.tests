import test_tabs { BrowserTab, css }
import ../helpers { take_up, voyage_to }

with test_tabs

// A point on the shaded side of each house's roof, and its color there.
table Roof | x: F64 | y: F64 | color: (Int, Int, Int) {
  red      | 635.0  | 404.0  | (179, 71, 63)
  teal     | 654.0  | 389.0  | (46, 128, 140)
  amber    | 635.0  | 374.0  | (201, 144, 52)
  purple   | 654.0  | 405.0  | (121, 82, 173)
  green    | 635.0  | 389.0  | (83, 137, 73)
  pink     | 654.0  | 377.0  | (192, 89, 130)
  blue     | 635.0  | 363.0  | (62, 106, 184)
}

fn roofs_in_sight(tab: BrowserTab) -> List<Roof> {
  Roof.all.filter(roof => {
    (seen, (r, g, b)) = (tab.color_at(css(".stage"), roof.x, roof.y), roof.color)
    (seen.r - r).abs() + (seen.g - g).abs() + (seen.b - b).abs() < 20
  })
}

test "the village has three houses, and adds one a year until it has seven" {
  set_time_limit(2m)

  // The sixth and the seventh are upper floors, which hide the teal roof and the amber one.
  all_seven: List<Roof> = [:red, :purple, :green, :pink, :blue]
  years: List<(Size, List<Roof>)> = [
    (1, [:red, :teal, :amber]),
    (2, [:red, :teal, :amber, :purple]),
    (4, [:red, :amber, :purple, :green, :pink]),
    (5, all_seven),
    (7, all_seven),
  ]
  (year, roofs) = each(years)
  expect roofs_in_sight(take_up(voyage_to(20.0, (year - 1) * 360 + 5))) == roofs
}
