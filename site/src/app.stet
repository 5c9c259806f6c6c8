// Three Cuts in Jade: saw a boulder three times, and estimate how much of it is green.
import site
import widgets/toasts
import ./bench
import ./captions { Captions }
import ./estimating { EstimatePanel }
import ./faces { Faces }
import ./game
import ./masthead { Masthead }
import ./reporting { ReportPanel }
import ./round { cuts_allowed }
import ./saves
import ./sawing { SawPanel }
import ./sending { BrowserCopier, Copier, CopyLink }
import ./stage { Stage }

const config = site.Config {
  base: "./",
  wasm: ["site/src/boulder", "site/src/polish", "site/src/render"],
}

with Copier = BrowserCopier {}

view Page() {
  <div class="workshop dark">
    <Masthead/>
    if saves.unsaved == game.number {
      <p class="unsaved" role="alert">
        "This stone couldn't be saved on this device, so it can't go in your ledger."
      </p>
    }
    <main>
      <section class="bench" aria-label="The bench">
        <Stage key={bench.sitting}/><Captions/>
      </section>
      <section class="panel" tabindex="-1"><Panel/></section>
      <Faces/>
    </main>
    <toasts.ToastList/>
  </div>
}

view Panel() {
  if game.link_notice is some(notice) {
    <p class="unused-link" role="alert">
      <span>"This link's cuts couldn't be used."</span>
      if notice == :try_under_way {
        " A try at this stone is under way. Finish it, and then open the link again."
      }
    </p>
  }

  if game.is_practice {
    <p class="practice"><strong>"Practice"</strong>" This try doesn't go in your ledger."</p>
  }

  if game.outcome is some(report) {
    <ReportPanel
      report={report}
      whole={game.whole}
      habit={game.rough.habit}
      chooser={if game.is_linked { :sender } else { :player }}
    />
    <div class="onward">
      <button class="primary" on.click={bench.next_stone()}>"Next stone"</button>
      <button on.click={bench.try_again()}>"Try this stone again"</button>
    </div>
    if game.link_to_cuts is some(link) { <CopyLink key={bench.sitting} link={link}/> }
  } else if bench.finished_planes.size == cuts_allowed {
    <EstimatePanel key={bench.sitting}/>
  } else {
    <SawPanel/>
  }
}
