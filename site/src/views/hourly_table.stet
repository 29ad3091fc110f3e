// The site engineer's list of exposures by hour.
import browser
import csv
import fields
import icons { Icon }
import extra/data_table { column }
import ../irish_time
import ../rules/findings { Finding }
import ../rules/supply { Loss }
import ../wording { rack_numbers, reference }

// The table sorts its groups by their text, so each `heading` begins with the hour's number.
pub data Line {
  heading: Text,
  hour: Text,
  customer: Text,
  racks: Text,
  exposure: Text,
  cause: Text,
  loss: Loss,
}

pub Line is fields.Fields

fn line_for(finding: Finding, first_hour: Int) -> Line {
  hour = irish_time.span(finding.start, finding.end, has_year: true)
  Line {
    heading: "Hour {(finding.start - first_hour + 1).zero_pad(2)} · {hour}",
    hour,
    customer: finding.customer.label,
    racks: rack_numbers(finding.racks),
    exposure: finding.loss.label,
    cause: finding.cause.label,
    loss: finding.loss,
  }
}

fn as_csv(lines: [Line]) -> Text {
  var out = csv.Writer.for_people(',')
  out.write_row(["Hour (Irish time)", "Customer", "Racks", "Exposure", "Cause"])
  for it in lines {
    out.write_row([it.hour, it.customer, it.racks, it.exposure, it.cause])
  }

  out.take_text()
}

pub view HourlyTable(number: Int, first_hour: Int, hourly: [Finding]) {
  live lines = hourly.map(it => line_for(it, first_hour))
  live columns = [
    column("heading", "Hour", sortable: false, hidden: true),
    column("customer", "Customer", sortable: false, filter: true),
    column("racks", "Racks", sortable: false),
    column("exposure", "Exposure", sortable: false, filter: true),
    column("cause", "Cause", sortable: false, filter: true),
  ]
  live table = data_table.table(@lines, it => "{it.hour} {it.racks}", @columns, is_paged: false)

  fn download() {
    Files.download(File([as_csv(@lines)], "{reference(number)}-exposures.csv"))
  }

  <section id="hourly" class="stack">
    <h2>"Exposures by hour"</h2>
    <div class="row screen-only">
      <data_table.Search table={@table}/>
      for it in @columns if it.filter key it.field {
        <data_table.Filter table={@table} field={it.field}/>
      }
      <button type="button" class="ghost end" on.click={download()}>
        <Icon name={icons.download}/>"Download all"
      </button>
      <button type="button" class="ghost" on.click={Window.print()}>
        <Icon name={icons.printer}/>"Print"
      </button>
    </div>
    // A printout has no filters to show that it's only part of the list.
    if @table.total is some(total) and total < @lines.size {
      <p class="warning">"This list is filtered, and has {total} of its {@lines.size} rows."</p>
    }
    if @table.total is some(total) and @table.shown.size < total {
      <p class="warning">
        "Folded hours hide {(total - @table.shown.size).with_noun("row", "rows")}."
      </p>
    }
    <data_table.GroupedTable table={@table} label="Exposures by hour" group_by="heading">
      view cell(line, field) {
        match field {
          "exposure" => <span class="loss loss-{line.loss.name}">{line.exposure}</span>
          else => "{@table.cell_text(line, field)}"
        }
      }
    </data_table.GroupedTable>
  </section>
}
