// The sand, grit or spray that flies up from a knock. The flight is all in puffs.css.
import ../knocks { Knock }
import ./svg

pub view Puff(knock: Knock) {
  <g class="puff of-{knock.surface.name}" transform={svg.placed(knock.place)}>
    for grain in 0..5 {
      <g transform="rotate({grain * 27 - 70 + knock.id * 7 % 20}) scale({0.6 + 0.25 * F64((grain + knock.id) % 3)})">
        <circle r="3.5"/>
      </g>
    }
  </g>
}
