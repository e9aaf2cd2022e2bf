// The shelf, with a place for each grown body.
import icons { Icon }
import widgets/dialog
import widgets/floating
import ../body { Body }
import ../dialogs
import ../finds
import ../glass { per_journey }
import ../shelf { grown_bodies }
import ../words
import ./figure { Portrait }

pub view ShelfDialog() {
  var named: Int? = none

  <dialog.Dialog class="shelf" aria-labelledby="shelf-title" on.close={dialogs.close_shelf()}>
    <header>
      <hgroup>
        <h2 id="shelf-title">"The shelf"</h2>
        <p>"{finds.all.found()} of {grown_bodies.size} found"</p>
      </hgroup>
      <button on.click={dialogs.close_shelf()}>"Close"</button>
    </header>
    <ul>
      for n, body in grown_bodies key n {
        <Place
          body={body}
          is_named={@named == n}
          on.ask={@named = n}
          on.leave={if @named == n { @named = none }}
        />
      }
    </ul>
    if @named is some(n) { <Name key={n} body={grown_bodies[n]}/> }
  </dialog.Dialog>
}

// A finger or a pen leaves as soon as it lifts, so the name has to outlast that.
view Place(body: Body, is_named: Bool, on.ask, on.leave) {
  live best = finds.all.best(body)

  <li
    class={if @best is none { "silhouette" } else { "found" }}
    class.perfect={@best == per_journey}
    class.named={is_named}
    tabindex="0"
    on.focus={on.ask()}
    on.blur={on.leave()}
    on.pointerenter={on.ask()}
    on.pointerleave={if not (event.touch or event.pen) { on.leave() }}
  >
    <span class="picture" role="img" aria-label={words.parts_of(body)}>
      <Portrait body={body}/>
    </span>
    if @best is some(best) {
      <span class="best">
        if best == per_journey {
          <Icon name={icons.star}/> <span class="sr-only">"Perfect: "</span>
        }
        "{best} of {per_journey}"
      </span>
    } else {
      <span class="sr-only">"Not found yet"</span>
    }
  </li>
}

// This isn't a tooltip, since a tap doesn't show one.
view Name(body: Body) {
  <floating.Panel
    id="shelf-name"
    anchor={:element(".shelf .named")}
    placement={floating.Placement { align: :center }}
  >
    <span class="name" aria-hidden="true">{words.parts_of(body)}</span>
  </floating.Panel>
}
