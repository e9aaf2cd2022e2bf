import ./body { Body }
import ./views/figure { Portrait }

view Page() {
  <main class="flow">
    <h1>"Driftwood Learns to Walk"</h1>
    <div class="columns">
      for part in Body.bare().choices() {
        <div><Portrait body={Body.bare().waking(part)} newest={part}/></div>
      }
    </div>
  </main>
}
