// The map of the beach. After each checkpoint there are three ways on, and the part that wakes
// there decides which is taken.
import ./body { Part }
import ./ground { Feature }

pub table Way | title: Str {
  dunes       | "dunes"
  rocks       | "rocks"
  pools       | "tide pools"
}

pub table way_for(part: Part) -> Way {
  :arm or :hand  => :rocks
  :leg or :foot  => :dunes
  :neck or :head => :pools
}

pub data Route { name: Text, features: List<Feature> }

// The route at its full height, for a body with this many parts awake.
pub fn route_for(size: Int, way: Way) -> Route {
  if size == 0 { return landing }

  match way {
    :dunes => over_dunes[size - 1]
    :rocks => over_rocks[size - 1]
    :pools => through_pools[size - 1]
  }
}

const landing =
  route("The Wrack Line", [dune(400, 44), boulder(130, 26), pool(380, 50), dune(360, 52)])

const over_dunes = [
  route("Marram Rise", [dune(340, 50), dune(560, 120), boulder(120, 28), dune(300, 44)]),
  route("The Two Sisters", [dune(560, 140), pool(320, 48), dune(620, 170), boulder(130, 32)]),
  route("Windrow", [dune(240, 44), dune(240, 56), dune(260, 70), boulder(150, 40), dune(760, 210)]),
  route("The Whaleback", [pool(340, 56), dune(1150, 330), dune(300, 70), boulder(150, 44)]),
  route("Skylark Hills", [dune(520, 150), dune(720, 240), pool(380, 70), dune(620, 200)]),
  route("The Last Dune", [boulder(170, 44), dune(400, 90), dune(1200, 340), pool(340, 40)]),
]

const over_rocks = [
  route("Cobble Strand", [boulder(110, 26), boulder(150, 42), dune(380, 56), ledges(520, 90)]),
  route("Limpet Stairs", [boulder(150, 44), ledges(680, 140), pool(340, 52), boulder(190, 60)]),
  route("The Knuckles", [
    boulder(170, 52), boulder(210, 72), boulder(240, 88), pool(360, 60), dune(440, 90),
  ]),
  route("Mussel Ledges", [ledges(620, 150), pool(360, 66), ledges(760, 200), boulder(160, 50)]),
  route("Cormorant Crag", [boulder(210, 70), dune(380, 80), ledges(1040, 300), boulder(260, 96)]),
  route("Giant's Doorstep", [pool(340, 50), boulder(210, 64), ledges(1100, 280), dune(420, 70)]),
]

const through_pools = [
  route("Shrimp Shallows", [pool(380, 60), dune(300, 40), pool(420, 76), boulder(110, 24)]),
  route("Anemone Garden", [pool(420, 84), boulder(150, 40), pool(520, 110), dune(320, 54)]),
  route("The Three Mirrors", [pool(380, 76), boulder(130, 36), pool(440, 96), pool(480, 112)]),
  route("Hermit's Bath", [ledges(560, 120), pool(760, 160), boulder(170, 50), pool(320, 60)]),
  route("Starfish Sound", [pool(520, 120), dune(520, 150), pool(760, 170), boulder(190, 60)]),
  route("The Long Wade", [dune(420, 90), pool(900, 130), boulder(190, 54), pool(480, 80)]),
]

fn route(name: Str, features: [Feature]) -> Route { Route { name, features } }
fn dune(width: F64, height: F64) -> Feature { Feature { landform: :dune, width, height } }
fn boulder(width: F64, height: F64) -> Feature { Feature { landform: :boulder, width, height } }
fn ledges(width: F64, height: F64) -> Feature { Feature { landform: :ledges, width, height } }
fn pool(width: F64, depth: F64) -> Feature { Feature { landform: :pool, width, height: depth } }
