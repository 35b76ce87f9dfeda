// What a dive site is made of. None of it changes during a dive.
import ./gas { Amount }
import ./geometry { Point, Rect }
import ./solid { Solid }

pub table Subject | label: Str    | swims: Bool {
  turtle          | "turtle"      | true
  bell            | "ship’s bell" | false
  wheel           | "helm"        | false
  gramophone      | "gramophone"  | false
  clock           | "clock"       | false
  seahorse        | "seahorse"    | true
  octopus         | "octopus"     | true
  motorcar        | "motorcar"    | false
  ray             | "eagle ray"   | true
  pufferfish      | "pufferfish"  | true
  harp            | "harp"        | false
  jellyfish       | "jellyfish"   | true
}

// Something to photograph, by hovering in the ring beside it.
pub data Sight { subject: Subject, at: Point, ring: Point }

pub table FragileKind | label: Str       | width: F64 | height: F64 | hangs: Bool {
  sea_fan             | "Sea fan"        | 1.5        | 1.8         | false
  sponges             | "Tube sponges"   | 0.8        | 1.3         | false
  tea_table           | "Tea service"    | 1.3        | 1.15        | false
  vase                | "Porcelain vase" | 0.55       | 1.1         | false
  lantern             | "Lantern"        | 0.36       | 1.0         | true
  chandelier          | "Chandelier"     | 1.2        | 1.45        | true
}

// Something that breaks at a touch. `base` is where it stands, or what it hangs from.
pub data Fragile { kind: FragileKind, base: Point }

pub fn Fragile.new(kind: FragileKind, x: F64, y: F64) -> Fragile {
  Fragile { kind, base: Point(x, y) }
}

// Roughly where it is. What she can touch of it is in outlines.stet.
pub fn Fragile.rect(self) -> Rect {
  reach = if @kind.hangs { @kind.height } else { -@kind.height }
  Rect.around(@base + Point(0.0, reach / 2.0), @kind.width, @kind.height)
}

// What's behind the plane that she swims in. `hull` and `rigging` are SVG paths, in meters.
pub data Scenery { hull: Text = "", rigging: Text = "", rooms: List<Rect> = [] }

// She's trimmed to hover at `start`, and the dive ends at `finish`, a ring on the ascent line. The
// guide swims by way of the points in `route`.
pub data Site {
  name: Text = "",
  blurb: Text = "",
  width: F64,
  tank: Amount,
  start: Point,
  finish: Point,
  solids: List<Solid> = [],
  fragiles: List<Fragile> = [],
  sights: List<Sight> = [],
  scenery: Scenery = Scenery {},
  route: List<Point> = [],
}

pub fn Site.seabed(self) -> F64 {
  seabed = @solids.first_where(solid => solid.part == :seabed) else panic("a site needs a seabed")
  seabed.rect.top
}
