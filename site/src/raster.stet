// The grid that every layer is painted on. It's small enough for a person to point at one pixel.
import ./color { Color }

pub const width = 96
pub const height = 64
pub const pixel_count = width * height

// Pixels are numbered in reading order.
pub type Pixel = Int where 0 <= it < pixel_count
pub type Column = Int where 0 <= it < width
pub type Row = Int where 0 <= it < height

pub type Raster = List<Color> where it.size == pixel_count

pub fn pixel_at(x: Column, y: Row) -> Pixel { y * width + x }

pub fn column_of(pixel: Pixel) -> Column { pixel % width }

pub fn row_of(pixel: Pixel) -> Row { pixel / width }
