// The whole picture, which fills the window.
import ../game
import ../vector { Vector }
import ./figure { Figure }
import ./svg
import ./terrain { Terrain }

var window_size = Window.size()

task follow_window {
  loop {
    await Window.wait_for(["resize"])
    @window_size = Window.size()
  }
}

// How much of the beach shows. The window's shape decides which side has some to spare.
live extent = {
  pixels = Vector(F64(max(@window_size.0, 1)), F64(max(@window_size.1, 1)))
  pixels * max(500.0 / pixels.x, 620.0 / pixels.y)
}

pub view Scene() {
  <svg
    class="scene"
    viewBox="{-0.5 * @extent.x} {-0.66 * @extent.y} {@extent.x} {@extent.y}"
    role="img"
    aria-label="The beach"
  >
    <g transform={svg.placed(-game.camera)}>
      <g class="player"><Figure pose={game.pose}/></g>
      <Terrain ground={game.ground} from={-terrain.beyond}/>
    </g>
  </svg>
}
