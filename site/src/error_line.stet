// A line in the list of errors that the report and the ledger each have.

// `children` are the words that explain the amount.
pub view ErrorLine(label: Str, amount: Str, children: view(), ...div) {
  <div ...>
    <dt>{label}<small>children()</small></dt>
    <dd class="amount">{amount}</dd>
  </div>
}
