// A reply is any number of indented rows, and then one line that begins with OK or ERR.
import ./refusal { Refusal }

pub fn ok(summary: Str) -> Text { "OK {summary}\n" }

pub fn listing(rows: [Text], summary: Str) -> Text {
  rows.map(row => "  {row}\n").join("") + ok(summary)
}

pub fn refused(reason: Refusal) -> Text { "ERR {reason.name} {reason.message}\n" }
