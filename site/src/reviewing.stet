// The dialog in which the player looks back over the ledger.
import fields
import extra/data_table
import widgets/dialog
import ./error_line { ErrorLine }
import ./ledger { Entry, Summary }
import ./reading { ReadFace }
import ./records
import ./report { Report, tolerance }
import ./tally { chart_top, percent_text, signed_text, size_text }
import ./wording

pub view LedgerDialog(on.close) {
  <dialog.Dialog aria-label="Your ledger" class="ledger dark" on.close={on.close()}>
    <header>
      <h2>"Your ledger"</h2>
      <button on.click={on.close()}>"Close"</button>
    </header>
    if records.kept.summary() is some(summary) {
      <div class="overview">
        <Habits summary={summary} count={records.kept.recent().size}/>
        <figure>
          <Target reports={records.kept.recent()}/>
          <figcaption>
            "Each dot is a stone, and the latest is white. Along the dashed line, eye and sampling cancel."
          </figcaption>
        </figure>
        <figure>
          <ReadingsPlot faces={records.kept.recent_faces()}/>
          <figcaption>
            if records.kept.recent_faces().is_empty() {
              "Read a stone's faces to see whether you overrate dull ones or rich ones."
            } else {
              "Each dot is a face. Those above the dashed line were read too green."
            }
          </figcaption>
        </figure>
      </div>
      <Entries entries={records.kept.entries}/>
      <button class="ghost small" on.click={await clear()}>"Clear the ledger"</button>
    } else {
      <p>
        "There's nothing here yet. Estimate a few stones, and this will show which way you tend to err."
      </p>
    }
  </dialog.Dialog>
}

fn clear() {
  if await dialog.confirm("Clear the ledger?", accept: "Clear it", is_destructive: true) {
    records.clear()
  }
}

view Habits(summary: Summary, count: Int) {
  <div class="habits">
    <p class="step">
      if count == 1 { "Your first stone" } else { "Your last {count} stones" }
    </p>
    // A link's try is practice, so the player chose every cut in the ledger.
    <h3>{wording.headline(summary.lesson(), :player)}</h3>
    <dl class="errors">
      <ErrorLine
        label="Average sampling error"
        amount={size_text(summary.sampling.size)}
        class="sampling"
      >
        "It {wording.lean_words(summary.sampling.lean)}."
      </ErrorLine>
      <ErrorLine label="Average slip" amount={size_text(summary.eye.size)} class="eye">
        "Your eye {wording.lean_words(summary.eye.lean)}."
      </ErrorLine>
      <ErrorLine label="Average cost" amount={signed_text(summary.cost)} class="allowance">
        "Your allowance {wording.cost_words(summary.cost)} on average."
      </ErrorLine>
    </dl>
  </div>
}

// Plots each stone's sampling error across and its eye up. The edges are 100 units out.
view Target(reports: List<Report>) {
  live largest = reports.map(report => max(report.sampling_error().abs(), report.eye().abs())).max()
  live scale = 85.0 / F64(max(@largest else 0, 100))
  live good = @scale * F64(tolerance)

  <svg
    class="target"
    viewBox="-120 -120 240 240"
    role="img"
    aria-label="A plot of your recent errors"
  >
    <rect class="good" x={-@good} y={-@good} width={2.0 * @good} height={2.0 * @good}/>
    <path class="axes" d="M -100 0 H 100 M 0 -100 V 100"/>
    <path class="axes" d="M -90 -90 L 90 90" stroke-dasharray="3 4"/>
    <text class="reading" y="-107">"saw too much green"</text>
    <text class="reading" y="114">"saw too little"</text>
    <text class="sampling" y="-107" transform="rotate(90)">"faces too green"</text>
    <text class="sampling" y="-107" transform="rotate(-90)">"faces too dull"</text>
    for place, report in reports key place {
      <circle cx={@scale * F64(report.sampling_error())} cy={@scale * F64(-report.eye())} r="4.5"/>
    }
  </svg>
}

// Plots each face's true share across and its reading up, in a square that's 200 units wide.
view ReadingsPlot(faces: List<ReadFace>) {
  live top = chart_top(faces.map(face => max(face.share, 10 * face.percent)).max() else 1000)
  live scale = 200.0 / F64(@top)

  <svg
    class="readings-plot"
    viewBox="-32 -210 240 240"
    role="img"
    aria-label="A plot of your recent readings against their faces' true shares"
  >
    <path class="axes" d="M 0 -200 V 0 H 200"/>
    <path class="axes" d="M 0 0 L 200 -200" stroke-dasharray="3 4"/>
    <text x="-8" y="13">"0"</text>
    <text x="192" y="15">"{@top / 10}%"</text>
    <text x="-17" y="-194">"{@top / 10}%"</text>
    <text x="100" y="24">"the face's true share"</text>
    <text x="100" y="-16" transform="rotate(-90)">"your reading"</text>
    <text class="eye" x="52" y="-188">"read too green"</text>
    <text class="eye" x="162" y="-9">"read too dull"</text>
    for place, face in faces key place {
      <circle cx={@scale * F64(face.share)} cy={@scale * F64(-10 * face.percent)} r="3.5"/>
    }
  </svg>
}

// `row` counts the entries from the first. The figures are in tenths, so that the table sorts them
// as numbers.
data Line {
  row: Int,
  stone: Int,
  truth: Int,
  estimate: Int,
  sampling: Int,
  reading: Int,
  eye: Int?,
  allowance: Int?,
  miss: Int,
}

Line is fields.Fields

fn line_of(row: Int, entry: Entry) -> Line {
  report = entry.report
  (sampling, reading) = (report.sampling_error(), report.reading_error())
  Line {
    row,
    stone: entry.stone,
    truth: report.truth,
    estimate: report.estimate,
    sampling,
    reading,
    eye: report.readings.map(_ => report.eye()),
    allowance: report.readings.map(_ => report.allowance()),
    miss: report.miss(),
  }
}

fn signed_or_dash(tenths: Int?) -> Text { signed_text(tenths else return "—") }

view Entries(entries: List<Entry>) {
  live lines = List.filled_by(entries.size, place => line_of(place + 1, entries[place])).reversed()
  live columns = [
    data_table.column("stone", "Stone"),
    data_table.column("truth", "Jade", numeric: true),
    data_table.column("estimate", "Estimate", numeric: true),
    data_table.column("sampling", "Sampling", numeric: true),
    data_table.column("reading", "Reading", numeric: true),
    data_table.column("eye", "Eye", numeric: true),
    data_table.column("allowance", "Allowance", numeric: true),
    data_table.column("miss", "Miss", numeric: true),
  ]
  live table = data_table.table(@lines, line => "{line.row}", @columns, is_paged: false)

  <data_table.Table table={@table} label="Every stone" style.max-height="16rem">
    view cell(line, field) {
      match field {
        "stone" => "No. {line.stone}"
        "truth" => "{percent_text(line.truth)}"
        "estimate" => "{line.estimate}%"
        "sampling" => "{signed_text(line.sampling)}"
        "reading" => "{signed_text(line.reading)}"
        "eye" => "{signed_or_dash(line.eye)}"
        "allowance" => "{signed_or_dash(line.allowance)}"
        else => <span>{signed_text(line.miss)}</span>
      }
    }
  </data_table.Table>
}
