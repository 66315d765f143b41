// Lets every test call a street by its name. Each of these is that street's position in `all`.
pub const puddle_lane = number_of("Puddle Lane")
pub const relay_road = number_of("Relay Road")
pub const bin_day = number_of("Bin Day")
pub const duck_crossing = number_of("Duck Crossing")
pub const moving_day = number_of("Moving Day")
pub const no_parking = number_of("No Parking")
pub const lantern_square = number_of("Lantern Square")
pub const rush_hour = number_of("Rush Hour")
pub const playground = number_of("Playground")

pub const every_street: List<Size> = List.filled_by(all.size, number => Size(number))
pub const streets_to_finish: List<Size> = every_street.filter(number => number != playground)

fn number_of(name: Str) -> Size {
  all.find_where(street => street.name == name) else panic("there's such a street")
}
