// Every stream's figures, as a table and as a file for a spreadsheet.
import browser
import csv
import fields
import icons { Icon }
import extra/data_table
import ./circuit { Balance, max_passes }
import ./figures
import ./pipe { Pipe }
import ./session
import ./stream { tonnes }

// The flows are in tonnes an hour. `share` is the stream's copper as a percentage of the feed's.
data Row {
  name: Text,
  goes_to: Text,
  solids: F64,
  rock: F64,
  copper: F64,
  purity: F64?,
  share: F64,
}

Row is fields.Fields

Row is csv.Csv {
  name as "Stream"
  goes_to as "Goes to"
  solids as "Solids, t/h"
  rock as "Rock, t/h"
  copper as "Copper, t/h"
  purity as "Purity, % Cu"
  share as "% of copper fed"
}

fn rows_of(outcome: Balance) -> List<Row> {
  Pipe.all.map(pipe => {
    stream = pipe.stream(outcome)
    Row {
      name: pipe.label,
      goes_to: pipe.goes_to,
      solids: tonnes(stream.solids()),
      rock: tonnes(stream.rock),
      copper: outcome.ore.copper(stream.mineral),
      purity: outcome.ore.purity(stream),
      share: 100.0 * F64(stream.mineral) / F64(outcome.feed.mineral),
    }
  })
}

fn download() {
  var sheet = csv.Writer.for_people(',')
  sheet.write_header<Row>()
  for row in rows_of(session.outcome) { sheet.write_record(row) }
  Files.download(File([sheet.take_text()], "streams.csv"))
}

pub view StreamsTable() {
  live rows = rows_of(session.outcome)
  live columns = [
    data_table.column("name", "Stream"),
    data_table.column("goes_to", "Goes to"),
    data_table.column("solids", "Solids, t/h"),
    data_table.column("rock", "Rock, t/h"),
    data_table.column("copper", "Copper, t/h"),
    data_table.column("purity", "Purity, % Cu"),
    data_table.column("share", "% of copper fed"),
  ]
  live table = data_table.table(@rows, row => row.name, @columns)

  <section id="streams" class="panel">
    <header class="panel-head">
      <hgroup>
        <h2>"Streams"</h2>
        if session.outcome.is_settled {
          <p class="caption">
            "Solids are the rock and the mineral. The copper is a part of the mineral."
          </p>
        } else {
          <p class="caption danger">
            "Not a result: these are the streams at pass {max_passes}, and they're still changing."
          </p>
        }
      </hgroup>
      <button class="ghost small" disabled={not session.outcome.is_settled} on.click={download()}>
        <Icon name={icons.download}/> "Download CSV"
      </button>
    </header>
    <data_table.Table table={@table} label="Streams" cards={false} class="pin-first">
      view cell(row, field) { {cell_text(row, field)} }
    </data_table.Table>
  </section>
}

fn cell_text(row: Row, field: Str) -> Text {
  match field {
    "name" => row.name
    "goes_to" => row.goes_to
    "solids" => figures.amount(row.solids)
    "rock" => figures.amount(row.rock)
    "copper" => figures.amount(row.copper)
    "purity" => row.purity.map(figures.amount) else figures.blank
    else => row.share.to_fixed(2)
  }
}
