// Islands of plain cones, whose charts and skylines can be worked out by hand.
import ./island { Island }
import ./terrain { Point, Terrain }
import ./waters { Range, Spot }

// Its sides slope at 45 degrees, so its coast is `height` meters from its top.
pub data Cone { x: F64 = 0.0, y: F64 = 0.0, height: F64 }

fn Cone.height_at(self, point: Point) -> F64 { @height - (point.x - @x).hypot(point.y - @y) }

pub fn island_of(cones: [Cone]) -> Island {
  Island(Terrain(point => cones.map(cone => cone.height_at(point)).max() else -200.0))
}

// Summit 1 is 600 m west of the middle, and summit 2 is 600 m east of it.
pub fn twin_peaks() -> Island {
  island_of([Cone { x: 600.0, height: 500.0 }, Cone { x: -600.0, height: 900.0 }])
}

pub fn spot_at(degrees: Int, range: Range = 3000) -> Spot { Spot { bearing: degrees * 10, range } }
