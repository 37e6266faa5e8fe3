// A receipt for each grower who has been served, and a note of each who went home without one.
import extra/data_table { column }
import ../format { degrees, duration, liters, time_of_day }
import ../receipts { Receipt, receipts }
import ../state/session
import ../wording

pub view Ledger() {
  live rows = receipts(session.today.plant, session.today.line.bookings)
  live columns = [
    column("name", "Grower"),
    column("number", "No.", width: 72, numeric: true),
    column("apples", "Apples", width: 265),
    column("squeezed_ticks", "Squeezed for", numeric: true),
    column("juice", "Yield", numeric: true),
    column("bags", "5 L bags", numeric: true),
    column("remainder", "Remainder", numeric: true),
    column("sent_around", "Went around", numeric: true),
    column("coolest", "Coolest bagged", numeric: true),
  ]
  live table =
    data_table.table(@rows, row => row.name, @columns, default_sort: "-number", is_paged: false)

  <section class="panel ledger" aria-label="Receipts">
    <header>
      <h2>"Receipts"</h2>
      <p class="muted totals">
        "{@rows.size.with_noun("grower", "growers")} served, {@rows.sum(row => row.bags).with_noun("bag", "bags")} filled"
      </p>
    </header>
    <SentHome/>
    <data_table.Table
      table={@table}
      label="Receipts"
      empty="A grower gets a receipt when their last drop is bagged."
    >
      view cell(receipt, field) {
        {cell_text(receipt, field)}

        // There's no room for more columns, so a booking's times go under the apples.
        if field == "apples"
            and (receipt.promised_for, receipt.started_at) is (some(promised), some(started)) {
          <small class="promise">
            "Promised for {time_of_day(promised)}, started at {time_of_day(started)}"
          </small>
        }
      }
    </data_table.Table>
  </section>
}

fn cell_text(receipt: Receipt, field: Str) -> Text {
  match field {
    "number" => "{receipt.number}"
    "name" => receipt.name
    "apples" => receipt.apples
    "squeezed_ticks" => duration(receipt.squeezed_ticks)
    "juice" => liters(receipt.juice)
    "bags" => "{receipt.bags}"
    "remainder" => liters(receipt.remainder)
    "sent_around" => if receipt.sent_around == 0 { "–" } else { liters(receipt.sent_around) }
    "coolest" => receipt.coolest.map(temperature => degrees(temperature)) else "–"
    else => panic("a receipt has no such column")
  }
}

view SentHome() {
  live departures = session.today.line.sent_home

  if not @departures.is_empty() {
    <p class="row gone">
      <strong>"Went home without juice"</strong>
      for departure in @departures key departure.grower.id {
        <span class="badge danger">
          "{departure.grower.name} at {time_of_day(departure.at)}, {wording.why_gone(departure.reason)}"
        </span>
      }
    </p>
  }
}
