// The two keys, as buttons to hold. They also light up for the keyboard.
import icons { Icon }
import ../controls
import ../creature { Push }

pub view Paddle(push: Push) {
  <button
    class="plain paddle {push.name}"
    class.held={controls.push == push}
    aria-label="Go {push.name}"
    tabindex="-1"
    on.pointerdown={if event.button == 0 { controls.hold("pointer {event.id}", push) }}
    // With this handler, the button follows a pointer that slides off it, and hears it lift.
    on.pointermove={}
    on.pointerup={controls.release("pointer {event.id}")}
    on.pointercancel={controls.release("pointer {event.id}")}
    on.contextmenu.prevent={}
  >
    <Icon name={if push == :left { icons.arrow_left } else { icons.arrow_right }}/>
  </button>
}
