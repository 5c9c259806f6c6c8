// The report, which steps from the truth to the faces, to any readings, to the estimate.
import ./deposit { Habit }
import ./error_line { ErrorLine }
import ./report { Report }
import ./tally { Share, Tally, percent_text, signed_text, size_text }
import ./wording { Chooser }

pub view ReportPanel(report: Report, whole: Tally, habit: Habit, chooser: Chooser) {
  live estimate = 10 * report.estimate
  live is_read = report.readings is not none

  // The longest bar nearly fills its row, so that small errors can be seen.
  live scale = max(max(report.truth, report.faces), max(report.seen(), max(@estimate, 100)))

  <p class="step">"{whole.green.with_commas()} of {whole.cells.with_commas()} cells are green"</p>
  <h2 tabindex="-1" autofocus>{wording.headline(report.lesson(), chooser)}</h2>
  <dl class="bars">
    <Bar label="Whole stone" share={report.truth} from={report.truth} scale={@scale}/>
    <Bar
      label="Your faces"
      share={report.faces}
      from={report.truth}
      scale={@scale}
      class="sampling"
    />
    if @is_read {
      <Bar
        label="Your readings"
        share={report.seen()}
        from={report.faces}
        scale={@scale}
        class="eye"
      />
    }
    <Bar
      label="Your estimate"
      share={@estimate}
      from={if @is_read { report.seen() } else { report.faces }}
      scale={@scale}
      class={if @is_read { "allowance" } else { "reading" }}
    />
  </dl>
  <dl class="errors">
    <ErrorLine
      label="Sampling error"
      amount={signed_text(report.sampling_error())}
      class="sampling"
    >
      {wording.sampling_words(report)}
    </ErrorLine>
    <ErrorLine
      label="Reading error"
      amount={signed_text(report.reading_error())}
      class="reading"
      class.divided={@is_read}
    >
      if not @is_read { {wording.eye_words(report)} }
    </ErrorLine>
    if @is_read {
      <ErrorLine label="Eye" amount={signed_text(report.eye())} class="part eye">
        "{wording.eye_words(report)} "
        <span>"Your average slip is {size_text(report.average_slip())}."</span>
      </ErrorLine>
      <ErrorLine label="Allowance" amount={signed_text(report.allowance())} class="part allowance">
        "It {wording.cost_words(report.cost())}."
      </ErrorLine>
    }
    <ErrorLine label="Total miss, in points" amount={signed_text(report.miss())} class="total">
      {wording.miss_words(report)}
    </ErrorLine>
  </dl>
  <p class="coaching">{wording.coaching(report, habit)}</p>
}

// A bar for a share. What it gains or loses `from` the bar above is in its error's color.
view Bar(label: Str, share: Share, from: Share, scale: Int, ...div) {
  <div ...>
    <dt>{label}</dt>
    <dd class="track" aria-hidden="true">
      <span class="kept" style.width="{100.0 * F64(min(share, from)) / F64(scale)}%"></span>
      <span
        class="change"
        class.lost={share < from}
        style.width="{100.0 * F64((share - from).abs()) / F64(scale)}%"
      ></span>
    </dd>
    <dd class="amount">{percent_text(share)}</dd>
  </div>
}
