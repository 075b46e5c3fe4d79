import browser
import icons { Icon }
import extra/data_table { DataTable, FilterOption }
import ../rules/records { Outcome }
import ../rules/spots { dollars }
import ../studio

pub view OwedTable() {
  live lines = records.owed(studio.evening)
  live columns = [
    data_table.column("title", "Advertiser"),
    data_table.column("length", "Seconds"),
    data_table.column("hours", "Must air within"),
    data_table.column("reason", "Why it lost its place"),
    data_table.column("price", "Not billed"),
  ]
  live table = data_table.table(@lines, line => "{line.spot_id}", @columns)

  <DataTable
    table={@table}
    label="Replacement airings owed"
    empty="Nothing is owed. Every spot aired in full."
  >
    view buttons() {
      <DownloadButton on.click={download("airings-owed.csv", records.owed_csv(@lines))}/>
    }
    view cell(line, field) {
      match field {
        "title" => <SpotLink id={line.spot_id}/>
        "price" => "{dollars(line.price)}"
        else => "{@table.cell_text(line, field)}"
      }
    }
  </DataTable>
}

pub view AsRunTable() {
  live lines = records.as_run(studio.evening)
  live outcomes = Outcome.all.map(it => FilterOption { value: it.name, label: it.label })
  live columns = [
    data_table.column("time", "Time"),
    data_table.column("break_name", "Break"),
    data_table.column("title", "Item"),
    data_table.column("outcome", "Outcome", options: @outcomes),
    data_table.column("seconds_aired", "Seconds aired"),
    data_table.column("billed", "Billed"),
  ]
  live table = data_table.table(@lines, line => line.time, @columns)

  <DataTable table={@table} label="As-run log" empty="No break went on the air.">
    view buttons() {
      <DownloadButton on.click={download("as-run.csv", records.as_run_csv(@lines))}/>
    }
    view cell(line, field) {
      match field {
        "title" => if line.spot_id is some(id) {
          <SpotLink id={id}/>
        } else {
          <span class="muted">{line.title}</span>
        }
        "outcome" => <span class="badge {tone(line.outcome)}">{line.outcome.label}</span>
        "seconds_aired" => "{line.seconds_aired} of {line.length}"
        "billed" => "{dollars(line.billed)}"
        else => "{@table.cell_text(line, field)}"
      }
    }
  </DataTable>
}

table tone(outcome: Outcome) -> Literal {
  :aired       => "success"
  :replacement => "warning"
  :cut_off     => "danger"
  :promo       => "muted"
}

view SpotLink(id: Int) {
  live spot = studio.evening.traffic.sold[id]

  <button
    class="plain advertiser trade-{@spot.advertiser.trade.name}"
    on.click={studio.inspect(@spot)}
  >
    {@spot.advertiser.brand}
  </button>
}

view DownloadButton(...button) {<button ...><Icon name={icons.download}/> "Download CSV"</button>}

// Excel needs the byte-order mark to read the file as UTF-8.
fn download(name: Str, sheet: Str) { Files.download(File(["\u{feff}{sheet}"], name)) }
