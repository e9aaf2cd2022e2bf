// What grows and lies on the beach. None of it can be touched.
import ../ground { Ground, Site }
import ../vector { Vector }
import ./svg

pub view Wildlife(ground: Ground) {
  for i, site in ground.sites key i {
    match site.landform {
      :dune => {
        for n, share in [0.3, 0.47, 0.53, 0.74] key n {
          <g transform={spot(ground, site.across(share), 3.0)}><Grass variety={i + n}/></g>
        }
      }
      :pool => {
        <g transform={spot(ground, site.across(0.42), 2.0)}><Anemone/></g>
        <g transform={spot(ground, site.across(0.62), 5.0)}><Starfish/></g>
        <g transform={spot(ground, site.across(0.53), -0.4 * site.height)}><Fish/></g>
      }
      :boulder | :ledges => <Barnacles ground={ground} site={site}/>
    }
    <g transform={spot(ground, site.left - 20.0, 22.0 + F64(i % 2) * 8.0)}>
      if site.is_rock() { <Crab/> } else { <Shell/> }
    </g>
  }
  <path class="pebbles" d={pebbles(ground)}/>
}

fn spot(ground: Ground, x: F64, depth: F64) -> Text {
  svg.placed(Vector(x, ground.level(x) + depth))
}

// Steps of the golden ratio spread things evenly, without a pattern that shows.
fn scatter(n: Int) -> F64 { (F64(n) * 0.618034) % 1.0 }

fn pebbles(ground: Ground) -> Text {
  List
    .filled_by(90, n => {
      x = scatter(n) * ground.length
      "M {svg.point(Vector(x, ground.level(x) + F64(16 + n * n * 7 % 170)))} h {n % 4}"
    })
    .join(" ")
}

view Grass(variety: Int) {
  <g transform="scale({0.7 + 0.2 * F64(variety % 3)})">
    <path
      class="grass"
      style.animation-delay="{-700 * variety}ms"
      d="M -5 0 q -3 -18 -17 -27 M -2 0 q 0 -24 -8 -42 M 0 0 q 1 -28 9 -48 M 3 0 q 4 -20 18 -33 M 6 0 q 6 -12 20 -15"
    />
  </g>
}

view Barnacles(ground: Ground, site: Site) {
  for n in 1..8 {
    x = site.across(0.2 + 0.6 * scatter(n))
    <circle
      class="barnacle"
      cx={x}
      cy={ground.level(x) * (0.18 + 0.14 * F64(n % 4))}
      r={1.6 + F64(n % 2)}
    />
  }
}

view Anemone() {
  <path
    class="anemone"
    d="M -4 0 q -2 -8 -10 -11 M -2 0 q 0 -11 -5 -18 M 1 0 q -1 -12 2 -20 M 3 0 q 1 -10 8 -15 M 5 0 q 3 -5 10 -6"
  />
}

view Starfish() {
  <path
    class="starfish"
    d="M 1 -10 L 3 -3 L 10 -2 L 4 2 L 5 9 L 0 4 L -7 7 L -4 1 L -9 -4 L -2 -3 Z"
  />
}

view Fish() {
  <path class="fish" d="M 9 0 q -7 -7 -15 -1 l -5 -4 v 10 l 5 -4 q 8 6 15 -1 Z"/>
}

view Shell() {
  <path class="shell-rib" d="M 0 6 L -10 -3 q 10 -13 20 0 Z L -4 -8 M 0 6 L 4 -8"/>
}

view Crab() {
  <g class="crab">
    <path d="M -7 2 l -7 1 l -2 5 M 7 2 l 7 1 l 2 5 M -5 4 l -4 5 M 5 4 l 4 5 M -7 -2 l -6 -5 M 7 -2 l 6 -5"/>
    <ellipse rx="9" ry="6"/>
    <circle cx="-13" cy="-9" r="3.4"/>
    <circle cx="13" cy="-9" r="3.4"/>
    <path class="crab-eyes" d="M -3 -7 h 0 M 3 -7 h 0"/>
  </g>
}
