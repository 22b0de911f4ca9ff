// The layout and the words that the text reports share.
import printf
import unicode
import ./checks { Outcome }
import ./gaps { Gap }
import ./power { Rounded }

// Names come from the applicant, and mustn't be able to add a line or to move the cursor.
pub fn to_page(lines: [Text]) -> Text {
  lines.map(line => printf.replace_control_chars(line) + "\n").join("")
}

pub fn add_section(edit lines: List<Text>, title: Str, items: [Text]) {
  if items.is_empty() { return }
  lines += ["", title]
  for item in items { lines.push("  {item}") }
}

pub fn table_lines(rows: [List<Text>], alignments: [unicode.Align]) -> List<Text> {
  unicode.format_table(rows, alignments).lines().map(line => "{line}")
}

pub fn level(known: Rounded?) -> Text {
  if known is some(db) { db.text() } else { "unknown" }
}

pub table describe(outcome: Outcome) -> Str {
  :within_limit => "within the limit"
  :over_limit   => "over the limit"
  :already_full => "permitted equipment leaves no room"
  :unknown      => "data is missing"
}

pub fn gap_line(gap: Gap) -> Text {
  match gap {
    :unmeasured(it) => "{it.device} isn't measured across all of {it.band}"
    :no_loss_table(it) => "the loss tables don't cover all of {it.band}"
    :too_close(it) => "{it.device} is closer to dish {it.dish} than a loss table reaches"
  }
}
