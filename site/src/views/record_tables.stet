import browser
import fields
import icons { Icon }
import extra/data_table { DataTable, FilterOption }
import ../rules/records { AsRunLine, Outcome, OwedLine }
import ../rules/spots { dollars }
import ../studio

// A column sorts by its line's number. The text that its cell shows is kept too, for the search.
data OwedRow { line: OwedLine, price: Text }
OwedRow is fields.Fields

data AsRunRow { line: AsRunLine, seconds: Text, billed: Text }
AsRunRow is fields.Fields

pub view OwedTable() {
  live lines = records.owed(studio.evening)
  live rows = @lines.map(line => OwedRow { line, price: dollars(line.price) })
  live columns = [
    data_table.column("line.title", "Advertiser"),
    data_table.column("line.length", "Seconds"),
    data_table.column("line.hours", "Must air within"),
    data_table.column("line.reason", "Why it lost its place"),
    data_table.column("line.price", "Not billed", also_shows: ["price"]),
  ]
  live table = data_table.table(@rows, row => "{row.line.spot_id}", @columns)

  <DataTable
    table={@table}
    label="Replacement airings owed"
    empty="Nothing is owed. Every spot aired in full."
  >
    view buttons() {
      <DownloadButton on.click={download("airings-owed.csv", records.owed_csv(@lines))}/>
    }
    view cell(row, field) {
      match field {
        "line.title" => <SpotLink id={row.line.spot_id}/>
        "line.price" => "{row.price}"
        else => "{@table.cell_text(row, field)}"
      }
    }
  </DataTable>
}

pub view AsRunTable() {
  live lines = records.as_run(studio.evening)
  live rows = @lines.map(line => AsRunRow {
    line,
    seconds: "{line.seconds_aired} of {line.length}",
    billed: dollars(line.billed),
  })

  live outcomes = Outcome.all.map(it => FilterOption { value: it.name, label: it.label })
  live columns = [
    data_table.column("line.time", "Time"),
    data_table.column("line.break_name", "Break"),
    data_table.column("line.title", "Item"),
    data_table.column("line.outcome", "Outcome", options: @outcomes),
    data_table.column("line.seconds_aired", "Seconds aired", also_shows: ["seconds"]),
    data_table.column("line.billed", "Billed", also_shows: ["billed"]),
  ]
  live table = data_table.table(@rows, row => row.line.time, @columns)

  <DataTable table={@table} label="As-run log" empty="No break went on the air.">
    view buttons() {
      <DownloadButton on.click={download("as-run.csv", records.as_run_csv(@lines))}/>
    }
    view cell(row, field) {
      line = row.line
      match field {
        "line.title" => if line.spot_id is some(id) {
          <SpotLink id={id}/>
        } else {
          <span class="muted">{line.title}</span>
        }
        "line.outcome" => <span class="badge {tone(line.outcome)}">{line.outcome.label}</span>
        "line.seconds_aired" => "{row.seconds}"
        "line.billed" => "{row.billed}"
        else => "{@table.cell_text(row, field)}"
      }
    }
  </DataTable>
}

table tone(outcome: Outcome) -> Literal {
  :aired       => "success"
  :replacement => "warning"
  :cut_off     => "danger"
  :promo       => "muted"
}

view SpotLink(id: Int) {
  live spot = studio.evening.traffic.sold[id]

  <button
    class="plain advertiser trade-{@spot.advertiser.trade.name}"
    on.click={studio.inspect(@spot)}
  >
    {@spot.advertiser.brand}
  </button>
}

view DownloadButton(...button) {<button ...><Icon name={icons.download}/> "Download CSV"</button>}

// Excel needs the byte-order mark to read the file as UTF-8.
fn download(name: Str, sheet: Str) { Files.download(File(["\u{feff}{sheet}"], name)) }
