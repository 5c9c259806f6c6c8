// Three Cuts in Jade: saw a boulder three times, and estimate how much of it is green.
import icons { Icon }
import site
import widgets/dialog
import ./bench
import ./captions { Captions }
import ./estimating { EstimatePanel }
import ./faces { Faces }
import ./game
import ./reporting { ReportPanel }
import ./reviewing { LedgerDialog }
import ./round { cuts_allowed }
import ./sawing { SawPanel }
import ./stage { Stage }

const config = site.Config {
  base: "./",
  wasm: ["site/src/boulder", "site/src/polish", "site/src/render"],
}

view Page() {
  var shows_ledger = false

  <div class="workshop dark">
    <header class="masthead">
      <h1>"Three Cuts in " <em>"Jade"</em></h1>
      <p class="stone-number">"Stone no. {game.number}"</p>
      <button class="ghost" on.click={bench.next_stone()}>
        <Icon name={icons.dices}/>"New stone"
      </button>
      <button class="ghost" on.click={@shows_ledger = true}>
        <Icon name={icons.book_open}/>"Ledger"
      </button>
    </header>
    <main>
      <section class="bench" aria-label="The bench"><Stage/><Captions/></section>
      <section class="panel" tabindex="-1"><Panel/></section>
      <Faces/>
    </main>
    if @shows_ledger { <LedgerDialog on.close={@shows_ledger = false}/> }
    <dialog.ConfirmDialog/>
  </div>
}

view Panel() {
  if game.outcome is some(report) {
    <ReportPanel report={report} whole={game.whole} habit={game.rough.habit}/>
    <button class="primary" on.click={bench.next_stone()}>"Next stone"</button>
  } else if bench.finished_planes.size == cuts_allowed {
    <EstimatePanel/>
  } else {
    <SawPanel/>
  }
}
