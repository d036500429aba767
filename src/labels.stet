// What a ground station says about a tile: where it is, when it was taken and how cloudy it is.
import json { Json }

pub const grid_reach = 1_000_000

pub type GridIndex = Int where -grid_reach <= it < grid_reach

// The square that reaches from (x, y) to (x + 1, y + 1) in grid coordinates.
pub data Square { x: GridIndex, y: GridIndex }
pub Square is Json

// No two squares have the same number.
pub fn Square.number(self) -> Int { @x * 2 * grid_reach + @y }

pub type Percent = Decimal(2)
pub type CloudCover = Percent where 0 <= it <= 100

pub data Label { square: Square, taken_at: Moment, cloud: CloudCover }
