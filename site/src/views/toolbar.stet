// The commands that aren't moves, as buttons and as shortcuts.
import icons { Icon }
import widgets/shortcuts
import ../dialogs
import ../game
import ../sound

table Command | label: Str           | keys: Str {
  retry       | "Retry this stretch" | "r"
  start_over  | "Start over"         | "n"
  shelf       | "Shelf of bodies"    | "b"
  mute        | "Mute"               | "m"
}

var listener = shortcuts.Listener()

pub fn press(event: KeyEvent) {
  commands = Command.all.map(id => shortcuts.Command { id, label: id.label, keys: id.keys })
  if @listener.press(event, commands) is some(command) { run(command) }
}

fn run(command: Command) {
  match command {
    :retry => game.retry()
    :start_over => dialogs.ask_to_start_over()
    :shelf => dialogs.open_shelf()
    :mute => sound.toggle()
  }
}

pub view Toolbar() {
  <div class="toolbar">
    <Tool command={:retry} disabled={game.journey.has_arrived}>
      <Icon name={icons.rotate_ccw}/>
    </Tool>
    <Tool command={:start_over}><Icon name={icons.sunrise}/></Tool>
    <Tool command={:shelf}><Icon name={icons.trophy}/></Tool>
    <Tool command={:mute} aria-pressed={sound.is_muted}>
      <Icon name={if sound.is_muted { icons.volume_x } else { icons.volume_2 }}/>
    </Tool>
  </div>
}

view Tool(command: Command, children: view(), ...button) {
  <button
    class="plain"
    aria-label={command.label}
    data-tip={command.label}
    data-tip-keys={command.keys.upper_ascii()}
    on.click={run(command)}
    ...
  >
    children()
  </button>
}
