// The whole picture, which fills the window.
import ../body { grown_size }
import ../camera
import ../creature { hover_height }
import ../game
import ../procession { meeting_gap }
import ../vector { Vector }
import ./backdrop { Backdrop }
import ./ending { Ghosts, Gift, OtherLog }
import ./figure { Figure }
import ./gauge { Gauge }
import ./puffs { Puff }
import ./sea_glass { StretchGlass }
import ./sunlight
import ./svg
import ./terrain { Terrain }

var window_size = Window.size()

task follow_window {
  loop {
    await Window.wait_for(["resize"])
    @window_size = Window.size()
  }
}

// How much of the beach shows. The window's shape decides which side has some to spare.
live extent = {
  pixels = Vector(F64(max(@window_size.0, 1)), F64(max(@window_size.1, 1)))
  pixels * max(500.0 / pixels.x, 620.0 / pixels.y)
}

// An upright phone needs more room below the log, for the cards and the ending's list.
live share_above_sand = if @extent.y > @extent.x { 0.6 } else { 0.66 }

live distance_behind =
  game.journey.stages[..game.journey.at].sum(stage => stage.stretch.ground.length)

pub view Scene() {
  <svg
    class="scene"
    viewBox="{-0.5 * @extent.x} {-@share_above_sand * @extent.y} {@extent.x} {@extent.y}"
    role="img"
    aria-label="The beach"
  >
    <defs><sunlight.SunlightPaint/></defs>
    <g transform={svg.placed(Vector(0.0, -0.3 * camera.center.y))}>
      <Backdrop
        distance={@distance_behind + camera.center.x}
        stage={game.journey.at}
        width={@extent.x}
      />
      if game.journey.phase() == :ended { <Ghosts width={@extent.x}/> }
    </g>
    <g transform={svg.placed(-camera.center)}><Beach key={game.journey.at}/></g>
  </svg>
}

view Beach() {
  live at = game.journey.at

  // The last patch of sunlight is the other log's, and the player stops just short of it.
  live goal = game.ground.length + (if @at == grown_size { meeting_gap } else { 0.0 })
  live checkpoints: List<F64> = if @at == 0 { [@goal] } else { [0.0, @goal] }

  // A part stays golden from when it's first eyed until the log sets off with it.
  live newest = if game.attempt.has_begun or game.journey.has_arrived {
    game.eyed
  } else {
    game.journey.stages[@at].woke
  }

  for i, x in @checkpoints key i { <sunlight.Shaft x={x}/> }
  if @at == grown_size { <OtherLog x={@goal}/> }
  <g class="player" class.washing-up={not game.journey.has_reached(0)}>
    <Figure pose={game.pose} newest={@newest}/>
  </g>
  for knock in game.knocks.recent { <Puff knock={knock}/> }
  if @at > 0 {
    behind = game.journey.stages[@at - 1].stretch.ground
    <g transform="translate({-behind.length} 0)">
      <Terrain ground={behind} from={-terrain.beyond}/>
    </g>
  }
  <g class="ahead">
    <Terrain ground={game.ground} from={if @at == 0 { -terrain.beyond } else { 0.0 }} runs_on/>
  </g>
  for i, x in @checkpoints key i { <sunlight.Patch x={x}/> }
  if @at > 0 and not game.journey.has_arrived { <sunlight.Burst y={-hover_height}/> }
  if game.journey.phase() == :ended { <Gift x={@goal}/> }
  if not game.journey.has_arrived {
    if game.attempt.has_gauge() { <Gauge/> }
    <StretchGlass/>
  }
}
