// The dialog in which the player looks back over the ledger.
import fields
import extra/data_table
import widgets/dialog
import ./ledger { Average, Entry, Summary }
import ./records
import ./report { Report, tolerance }
import ./tally { percent_text, signed_text, size_text }
import ./wording

pub view LedgerDialog(on.close) {
  <dialog.Dialog aria-label="Your ledger" class="ledger dark" on.close={on.close()}>
    <header>
      <h2>"Your ledger"</h2>
      <button on.click={on.close()}>"Close"</button>
    </header>
    if records.kept.summary() is some(summary) {
      <div class="overview">
        <Target reports={records.kept.recent()}/>
        <Habits summary={summary} count={records.kept.recent().size}/>
      </div>
      <Entries entries={records.kept.entries}/>
      <button class="ghost small" on.click={await clear()}>"Clear the ledger"</button>
    } else {
      <p>
        "There's nothing here yet. Estimate a few stones, and this will show which way you tend to err."
      </p>
    }
  </dialog.Dialog>
}

fn clear() {
  if await dialog.confirm("Clear the ledger?", accept: "Clear it", is_destructive: true) {
    records.clear()
  }
}

view Habits(summary: Summary, count: Int) {
  <div class="habits">
    <p class="step">
      if count == 1 { "Your first stone" } else { "Your last {count} stones" }
    </p>
    <h3>{wording.headline(summary.lesson())}</h3>
    <dl class="errors">
      <AverageLine label="Average sampling error" average={summary.sampling} class="sampling"/>
      <AverageLine label="Average reading error" average={summary.reading} class="reading"/>
    </dl>
    <p class="muted">
      "Each dot is a stone, and the latest is white. Along the dashed line, the two errors cancel."
    </p>
  </div>
}

view AverageLine(label: Str, average: Average, ...div) {
  <div ...>
    <dt>{label}<small>{wording.lean_words(average.lean)}</small></dt>
    <dd class="amount">{size_text(average.size)}</dd>
  </div>
}

// Plots each stone's sampling error across and its reading error up. The edges are 100 units out.
view Target(reports: List<Report>) {
  live largest =
    reports.map(report => max(report.sampling_error().abs(), report.reading_error().abs())).max()
  live scale = 85.0 / F64(max(@largest else 0, 100))
  live good = @scale * F64(tolerance)

  <svg
    class="target"
    viewBox="-120 -120 240 240"
    role="img"
    aria-label="A plot of your recent errors"
  >
    <rect class="good" x={-@good} y={-@good} width={2.0 * @good} height={2.0 * @good}/>
    <path class="axes" d="M -100 0 H 100 M 0 -100 V 100"/>
    <path class="axes" d="M -90 -90 L 90 90" stroke-dasharray="3 4"/>
    <text class="reading" y="-107">"saw too much green"</text>
    <text class="reading" y="114">"saw too little"</text>
    <text class="sampling" y="-107" transform="rotate(90)">"faces too green"</text>
    <text class="sampling" y="-107" transform="rotate(-90)">"faces too dull"</text>
    for place, report in reports key place {
      <circle
        cx={@scale * F64(report.sampling_error())}
        cy={@scale * F64(-report.reading_error())}
        r="4.5"
      />
    }
  </svg>
}

// The figures are in tenths, so that the table sorts them as numbers.
data Line {
  turn: Int,
  stone: Int,
  truth: Int,
  estimate: Int,
  sampling: Int,
  reading: Int,
  miss: Int,
}

Line is fields.Fields

fn line_of(turn: Int, entry: Entry) -> Line {
  report = entry.report
  (sampling, reading) = (report.sampling_error(), report.reading_error())
  Line {
    turn,
    stone: entry.stone,
    truth: report.truth,
    estimate: report.estimate,
    sampling,
    reading,
    miss: report.miss(),
  }
}

view Entries(entries: List<Entry>) {
  live lines = List.filled_by(entries.size, place => line_of(place + 1, entries[place])).reversed()
  live columns = [
    data_table.column("stone", "Stone", width: 104),
    data_table.column("truth", "Jade", width: 104, numeric: true),
    data_table.column("estimate", "Estimate", width: 104, numeric: true),
    data_table.column("sampling", "Sampling", width: 104, numeric: true),
    data_table.column("reading", "Reading", width: 104, numeric: true),
    data_table.column("miss", "Miss", width: 104, numeric: true),
  ]
  live table = data_table.table(@lines, line => "{line.turn}", @columns, is_paged: false)

  <data_table.Table table={@table} label="Every stone" style.max-height="16rem">
    view cell(line, field) {
      match field {
        "stone" => "No. {line.stone}"
        "truth" => "{percent_text(line.truth)}"
        "estimate" => "{line.estimate}%"
        "sampling" => "{signed_text(line.sampling)}"
        "reading" => "{signed_text(line.reading)}"
        else => "{signed_text(line.miss)}"
      }
    }
  </data_table.Table>
}
