// The three figures at the head of a time sheet or a statement.
import ../words

// `worked` and `billed` are in seconds. If it's tinted, it takes the color of the client around it.
pub view Totals(worked: Int, billed: Int, is_tinted: Bool = false) {
  <dl class="totals" class.tinted={is_tinted}>
    <div><dt>"Worked"</dt><dd>{words.length(worked)}</dd></div>
    <div class="billed"><dt>"Billed"</dt><dd>{words.length(billed)}</dd></div>
    <div class="billed"><dt>"In hours"</dt><dd>{words.decimal_hours(billed)}</dd></div>
  </dl>
}
