// Lays out the table at the end of a report, which has a row for each sender.
import unicode { Align }
import ./counts { Count }
import ./schema { Schema }
import ./tally { Summary, Tally }

// What decides which columns the table has.
pub type Columns { has_periods: Bool, has_ignore_entries: Bool }

pub fn Columns.new(schema: Schema) -> Columns {
  Columns { has_periods: schema.has_periods(), has_ignore_entries: schema.has_ignore_entries() }
}

pub fn lay_out(summary: Summary, columns: Columns) -> Text {
  titles = columns.counts_in(summary.total).map(count => "{count.title}")
  var rows: List<List<Text>> = [["sender"] + titles]
  for sender in summary.senders { rows.push(columns.row(sender.name, sender.tally)) }
  rows.push(columns.row("(other)", summary.others()))
  rows.push(columns.row("(total)", summary.total))
  unicode.format_table(rows, [Align.left] + List.filled(titles.size, Align.right))
}

fn Columns.row(self, name: Str, tally: Tally) -> List<Text> {
  ["{name}"] + @counts_in(tally).map(count => "{count.amount}")
}

fn Columns.counts_in(self, tally: Tally) -> List<Count> {
  counts.of(tally).filter(count => match count.shown_for {
    :every_schema => true
    :periods => @has_periods
    :ignore_list => @has_ignore_entries
  })
}
