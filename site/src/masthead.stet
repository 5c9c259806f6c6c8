// The top of the page, and the dialogs that open from it.
import icons { Icon }
import widgets/dialog
import ./bench
import ./game
import ./reviewing { LedgerDialog }

type Popup = help | ledger

pub view Masthead() {
  var popup: Popup? = none

  <header class="masthead">
    <h1>"Three Cuts in " <em>"Jade"</em></h1>
    <p class="stone-number">"Stone no. {game.number}"</p>
    <button class="ghost" aria-label="New stone" on.click={bench.next_stone()}>
      <Icon name={icons.dices}/><span>"New stone"</span>
    </button>
    <button class="ghost" aria-label="Ledger" on.click={@popup = :ledger}>
      <Icon name={icons.book_open}/><span>"Ledger"</span>
    </button>
    <button class="ghost" aria-label="How it works" on.click={@popup = :help}>
      <Icon name={icons.info}/><span>"How it works"</span>
    </button>
  </header>
  if @popup == :ledger { <LedgerDialog on.close={@popup = none}/> }
  if @popup == :help { <HelpDialog on.close={@popup = none}/> }
  <dialog.ConfirmDialog/>
}

view HelpDialog(on.close) {
  <dialog.Dialog aria-label="How it works" class="help dark" on.close={on.close()}>
    <header>
      <h2>"How it works"</h2>
      <button on.click={on.close()}>"Close"</button>
    </header>
    <p>
      "Jade is sold in the rough, under a rind that hides it. This boulder is made of well over "
      "100,000 cells, and each is green or not before you touch the saw. Cut it three times, and "
      "estimate what share of all its cells is green."
    </p>
    <p>
      <strong class="sampling">"Sampling error"</strong>
      " is how much greener your three faces are than the whole stone. It depends only on where "
      "you cut. The faces' cells are counted together, so a large face counts for more."
    </p>
    <p>
      <strong class="reading">"Reading error"</strong>
      " is how far your estimate is above the faces. The two errors always add up to your miss, "
      "and one of three points or less is good."
    </p>
    <p>
      "To tell what you saw from what you believe, type a reading on each face's card before you "
      "estimate. Read all three, or none. Readings divide the reading error in two."
    </p>
    <p>
      <strong class="eye">"Eye"</strong>
      " is how far your readings, weighed by their faces' sizes, are above the faces. Each face has "
      "a slip, which is your reading less its true share. Your eye is judged by the average slip, "
      "in which opposite slips don't cancel."
    </p>
    <p>
      <strong class="allowance">"Allowance"</strong>
      " is how far your estimate is above your readings. Bid below them if you think that your "
      "faces flatter the stone, and the report says how many points that cost or saved."
    </p>
    <p>
      "To set a friend the same stone, send them this page's address. To have them judge your very "
      "faces, press "
      <em>"Copy a link to these cuts"</em>
      " on your report. The link tells nothing "
      "of your readings, your estimate or the jade, and their round is practice."
    </p>
  </dialog.Dialog>
}
