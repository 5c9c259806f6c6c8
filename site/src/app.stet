// Three Cuts in Jade: saw a boulder three times, and estimate how much of it is green.
import site
import ./faces { Faces }
import ./game
import ./sawing { SawPanel }
import ./stage { Stage }

const config = site.Config {
  base: "./",
  wasm: ["site/src/boulder", "site/src/polish", "site/src/render"],
}

view Page() {
  <div class="workshop dark">
    <header class="masthead">
      <h1>"Three Cuts in " <em>"Jade"</em></h1>
      <p class="stone-number">"Stone no. {game.number}"</p>
    </header>
    <main>
      <section class="bench" aria-label="The bench"><Stage/></section>
      <section class="panel"><SawPanel/></section>
      <Faces/>
    </main>
  </div>
}
