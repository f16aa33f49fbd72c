// Every traveler in one table, to search, sort and download.
import browser
import csv
import fields
import icons { Icon }
import extra/data_table { DataTable }
import ../board/sight
import ../focus
import ../rules/web { TravelerId }
import ../store
import ../words

pub data Entry { id: Int, name: Text, sex: Text, age: Int, care: Text, room: Text, bus: Text }

pub Entry is fields.Fields

live entries = store.trip.web.travelers.map((id, traveler) => {
  var care = List<Text>()
  if store.trip.rules.is_elder(store.trip.web, id) { care.push("Elder") }
  if traveler.uses_wheelchair { care.push("Wheelchair") }
  Entry {
    id: Int(id),
    name: traveler.name,
    sex: words.sex(traveler.sex),
    age: traveler.age,
    care: care.join(", "),
    room: words.whereabouts(store.trip, :hotel(focus.hotel), id),
    bus: words.whereabouts(store.trip, :bus, id),
  }
})

pub view Directory() {
  live columns = [
    data_table.column("name", "Name"),
    data_table.column("sex", "Sex"),
    data_table.column("age", "Age"),
    data_table.column("care", "Care"),
    data_table.column("room", "Room", filter: true),
    data_table.column("bus", "Bus", filter: true),
  ]

  live table = data_table.table(@entries, entry => "{entry.id}", @columns, default_sort: "name")

  <div class="directory">
    <DataTable table={@table} label="Travelers" empty="Nobody is traveling yet.">
      view cell(entry, field) {
        if field == "name" {
          <button class="link" on.click={show_on_web(TravelerId(entry.id))}>{entry.name}</button>
        } else {
          "{@table.cell_text(entry, field)}"
        }
      }
      view buttons() {
        <button on.click={download()}><Icon name={icons.download}/>"Download all as CSV"</button>
      }
    </DataTable>
  </div>
}

fn show_on_web(id: TravelerId) {
  focus.show(:ties)
  focus.select_all([id])
  sight.show_all()
}

fn download() {
  var sheet = csv.Writer.for_people(',', [:words, :general, :general, :general, :words, :words])
  sheet.write_row(["Name", "Sex", "Age", "Care", "Room", "Bus"])
  for entry in @entries {
    sheet.write_row([entry.name, entry.sex, "{entry.age}", entry.care, entry.room, entry.bus])
  }

  // Excel needs the first character to know that the rest is UTF-8.
  Files.download(File(["\u{feff}{sheet.take_text()}"], "{store.trip.name}.csv"))
}
