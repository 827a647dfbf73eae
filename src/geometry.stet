// Sizes and places on a sheet.

// Millimeters, exact to three places, so that a 1/8 inch blade is 3.175.
pub type Mm = Decimal(3)

// 100 meters is beyond any sheet, and keeps an area within an Int.
pub const max_extent: Mm = 100_000

pub type Extent = Mm where 0 < it <= max_extent
