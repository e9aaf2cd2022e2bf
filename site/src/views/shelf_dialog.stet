// The shelf, with a place for each grown body.
import icons { Icon }
import widgets/dialog
import ../body { Body }
import ../finds
import ../game
import ../glass { per_journey }
import ../shelf { grown_bodies }
import ../words
import ./figure { Portrait }

pub view ShelfDialog() {
  <dialog.Dialog class="shelf" aria-labelledby="shelf-title" on.close={game.close_shelf()}>
    <header>
      <hgroup>
        <h2 id="shelf-title">"The shelf"</h2>
        <p>"{finds.all.found()} of {grown_bodies.size} found"</p>
      </hgroup>
      <button on.click={game.close_shelf()}>"Close"</button>
    </header>
    <ul>
      for n, body in grown_bodies key n { <Place body={body}/> }
    </ul>
  </dialog.Dialog>
}

view Place(body: Body) {
  live best = finds.all.best(body)

  <li
    class={if @best is none { "silhouette" } else { "found" }}
    class.perfect={@best == per_journey}
  >
    <span
      class="picture"
      role="img"
      aria-label={if @best is none { "Not found yet" } else { words.parts_of(body) }}
    >
      <Portrait body={body}/>
    </span>
    if @best is some(best) {
      <span class="best">
        if best == per_journey {
          <Icon name={icons.star}/> <span class="sr-only">"Perfect: "</span>
        }
        "{best} of {per_journey}"
      </span>
    }
  </li>
}
