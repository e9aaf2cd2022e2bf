// Draws one stretch of beach from the same points that the physics uses.
import ../ground { Ground, Site, water_level }
import ../vector { Vector }
import ./svg
import ./wildlife { Wildlife }

// This is far enough to be off any screen.
pub const beyond = 5000.0

// The sand begins at `from`. Unless it `runs_on`, it ends just inside the next stretch.
pub view Terrain(ground: Ground, from: F64, runs_on: Bool = false) {
  live surface =
    ground.sites.filter(site => not site.is_rock()).flat_map(site => ground.outline(site))
  live to = ground.length + (if runs_on { beyond } else { 100.0 })
  live sand = svg.line_through([Vector(from, 0.0)] + @surface) + " H {@to} V 40000 H {from} Z"

  <g class="terrain">
    <g class="rising">
      for site in ground.sites key site.left.bits() {
        if site.landform == :pool { <Pool bed={ground.outline(site)}/> }
        if site.is_rock() { <Rock site={site} outline={ground.outline(site)}/> }
      }
    </g>
    for layer, depth in [0, 5, 46, 112] key layer {
      <g transform="translate(0 {depth})"><path class="rising sand layer-{layer}" d={@sand}/></g>
    }
    <g class="rising"><Wildlife ground={ground}/></g>
  </g>
}

// The sand is drawn over the water, and hides what's outside the pool.
view Pool(bed: [Vector]) {
  live left = bed[0].x
  live width = bed[bed.size - 1].x - @left

  <rect class="water" x={@left} y={water_level} width={@width} height="200"/>
  <path class="ripple" d="M {@left} {water_level} h {@width}"/>
}

view Rock(site: Site, outline: [Vector]) {
  live lit_side = outline[..outline.size * 3 / 5]
  live ridge =
    "L {site.across(0.5)} {-0.5 * site.height} L {site.across(0.56)} {-0.2 * site.height}"

  <path class="rock" d="{svg.line_through(outline)} v 4 H {site.left} Z"/>
  <path class="lit" d="{svg.line_through(@lit_side)} {@ridge} L {site.across(0.45)} 2 Z"/>
  for n, share in [0.24, 0.41, 0.7, 0.82] key n {
    top = outline[(F64(outline.size) * share).to_int_clamped(0, outline.size - 1)]
    <path
      class="crack"
      d="M {svg.point(top)} l 4 {-0.2 * top.y} l -7 {-0.14 * top.y} l 5 {-0.07 * F64(n + 1) * top.y}"
    />
  }
  <path class="rim" d={svg.line_through(outline)}/>
}
