// The list of the day's parcels, and what became of each.
import fields
import extra/data_table
import ../game
import ../rules/flight { Flight }
import ../words

pub data Entry { number: Int, address: Text, settings: Text, fate: Text, tone: Tone }
pub Entry is fields.Fields

pub type Tone = delivered | astray | lost

fn entry_for(number: Int, flight: Flight) -> Entry {
  (tone, fate): (Tone, Text) = match flight.outcome() {
    :delivered => (:delivered, "Delivered")
    :spoiled(:broken) => (:astray, "Broken")
    :spoiled(:late) => (:astray, "Late")
    :astray(finder) => (:astray, "Went to {finder.title}")
    :lost => (:lost, "Lost {words.wilderness(flight.track.end)}")
  }

  launch = flight.launch
  Entry {
    number,
    address: launch.address.title,
    settings: words.settings(launch.settings),
    fate,
    tone,
  }
}

pub view Ledger() {
  live columns = [
    data_table.column("number", "No.", sortable: false),
    data_table.column("address", "Parcel for", sortable: false),
    data_table.column("fate", "Outcome", sortable: false),
  ]
  live entries = List.filled_by(game.landed.size, i => entry_for(i + 1, game.landed[i]))
  live table = data_table.table(@entries, entry => "{entry.number}", @columns)

  <section class="ledger">
    <h2>"Ledger"</h2>
    if @entries.is_empty() {
      <p class="hint">"No parcel has come down yet."</p>
    } else {
      <data_table.Table table={@table} label="Ledger" cards={false}>
        view cell(entry, field) {
          match field {
            "number" => <span class="pin {entry.tone.name}">"{entry.number}"</span>
            "address" => <div><b>{entry.address}</b><small>{entry.settings}</small></div>
            else => <span class="fate {entry.tone.name}">{entry.fate}</span>
          }
        }
      </data_table.Table>
    }
  </section>
}
