// The choice that's offered in a patch of sunlight.
import widgets/list_keys
import ../arrival
import ../body { Part }
import ../game
import ../journey { MarkKind }
import ../routes { way_for }
import ../words
import ./figure { Portrait }
import ./mouse

pub view Choice() {
  task open { mouse.note_cards_opening() }

  <section class="choice" aria-label="Parts that can wake">
    <div class="cards" class.untouchable={arrival.is_recent}>
      for part in game.journey.body().choices() { <Card part={part}/> }
    </div>
  </section>
}

table mark_label(kind: MarkKind) -> Str {
  :choice   => "Your choice"
  :reminder => "Last time"
}

view Card(part: Part) {
  live body = game.journey.body().waking(part)
  live title = "Wake {words.part_name(@body, part)}"

  <button
    id="offer-{part.name}"
    class="plain offer"
    class.eyed={game.eyed == part}
    aria-label={@title}
    aria-describedby="about-{part.name}"
    autofocus={game.eyed == part}
    on.focus={game.eye(part)}
    on.pointermove={if event.touch or not mouse.is_resting { game.eye(part) }}
    on.click={game.wake(part)}
  >
    if game.marked_card is some(mark) and mark.part == part { <mark>{mark_label(mark.kind)}</mark> }
    <span class="picture"><Portrait body={@body} newest={part}/></span>
    <strong>{@title}</strong>
    <span id="about-{part.name}">
      <span class="promise">{words.promise(part, @body.count(part))}</span>
      if part == :hand { <span class="knack">"Holds glass"</span> }
      <span class="way {way_for(part).name}">"On to {way_for(part).title}"</span>
    </span>
  </button>
}

// The two keys that move the log also move along the cards.
pub fn move(way: list_keys.Move) {
  if game.marked_card is not none and arrival.is_here { return }

  parts = game.journey.body().choices()
  current = parts.find_where(part => game.eyed == part)
  next = list_keys.item_after(way, current, parts.size, :wrap, _ => true) else return
  game.eye(parts[next])
}
