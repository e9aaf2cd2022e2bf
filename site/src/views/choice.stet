// The cards that are offered in a patch of sunlight. choosing.stet says which presses they heed.
import ../body { Part }
import ../choosing
import ../game
import ../journey { MarkKind }
import ../routes { way_for }
import ../words
import ./figure { Portrait }

pub view Choice() {
  task open { choosing.note_cards_opening() }

  <section class="choice" aria-label="Parts that can wake">
    <div class="cards" class.untouchable={choosing.ignores_taps}>
      for part in game.journey.body().choices() { <Card part={part}/> }
    </div>
  </section>
}

table mark_label(kind: MarkKind) -> Str {
  :choice   => "Your choice"
  :reminder => "Last time"
}

view Card(part: Part) {
  live body = game.journey.body().waking(part)
  live title = "Wake {words.part_name(@body, part)}"

  <button
    id={choosing.card_id(part)}
    class="plain offer"
    class.eyed={game.eyed == part}
    aria-label={@title}
    aria-describedby="about-{part.name}"
    autofocus={game.eyed == part}
    on.focus={game.eye(part)}
    on.pointermove={choosing.point_at(part, event.touch)}
    on.click={game.wake(part)}
  >
    if game.marked_card is some(mark) and mark.part == part {
      <mark id={choosing.mark_id(part)}>{mark_label(mark.kind)}</mark>
    }
    <span class="picture"><Portrait body={@body} newest={part}/></span>
    <strong>{@title}</strong>
    <span id="about-{part.name}">
      <span class="promise">{words.promise(part, @body.count(part))}</span>
      if part == :hand { <span class="knack">"Holds glass"</span> }
      <span class="way {way_for(part).name}">"On to {way_for(part).title}"</span>
    </span>
  </button>
}
