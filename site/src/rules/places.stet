// The places where gulls can rest.

pub type Terrain = runway | grass | roof | shore

pub table Place | label: Str | terrain: Terrain {
  runway_a      | "Runway A" | :runway
  runway_b      | "Runway B" | :runway
  runway_c      | "Runway C" | :runway
  runway_d      | "Runway D" | :runway
  runway_e      | "Runway E" | :runway
  runway_f      | "Runway F" | :runway
  hangar        | "Hangar"   | :roof
  tower         | "Tower"    | :roof
  terminal      | "Terminal" | :roof
  cafe          | "Café"     | :roof
  windsock      | "Windsock" | :grass
  radar         | "Radar"    | :grass
  clover        | "Clover"   | :grass
  hay           | "Hay"      | :grass
  dunes         | "Dunes"    | :shore
  jetty         | "Jetty"    | :shore
  rocks         | "Rocks"    | :shore
}

pub fn Place.is_runway(self) -> Bool { @terrain == :runway }
