// Every traveler in one table, to search, sort and download.
import browser
import csv
import fields
import icons { Icon }
import extra/data_table { DataTable }
import ../board/sight
import ../focus
import ../rules/web { TravelerId }
import ../store
import ../words

// A data table sorts and filters only by fields that its rows' type names, so `room_1` to `room_6`
// repeat the first few of `rooms`, which has one for each hotel.
const sortable_hotels = 6

pub data Entry {
  id: Int,
  name: Text,
  sex: Text,
  age: Int,
  care: Text,
  rooms: List<Text>,
  room_1: Text?,
  room_2: Text?,
  room_3: Text?,
  room_4: Text?,
  room_5: Text?,
  room_6: Text?,
  bus: Text,
}

pub Entry is fields.Fields

live entries = store.trip.web.travelers.map((id, traveler) => {
  var care = List<Text>()
  if store.trip.rules.is_elder(store.trip.web, id) { care.push("Elder") }
  if traveler.uses_wheelchair { care.push("Wheelchair") }
  rooms = store.trip.hotels.map((hotel, _) => words.whereabouts(store.trip, :hotel(hotel), id))
  Entry {
    id: Int(id),
    name: traveler.name,
    sex: words.sex(traveler.sex),
    age: traveler.age,
    care: care.join(", "),
    rooms,
    room_1: rooms.get(0),
    room_2: rooms.get(1),
    room_3: rooms.get(2),
    room_4: rooms.get(3),
    room_5: rooms.get(4),
    room_6: rooms.get(5),
    bus: words.whereabouts(store.trip, :bus, id),
  }
})

live room_headings =
  store.trip.hotels.map((id, _) => "Room{words.in_hotel(store.trip, :hotel(id))}")

live room_columns = List.filled_by(@room_headings.size, at => {
  if at < sortable_hotels {
    data_table.column("room_{at + 1}", @room_headings[at], filter: true)
  } else {
    data_table.column("room_{at + 1}", @room_headings[at], also_shows: ["rooms"], has_data: false)
  }
})

// A column is known by its position, so a filter would pass to another hotel if one were removed.
pub view Directory() {
  <TravelerTable key={store.trip.hotels.keys()}/>
}

view TravelerTable() {
  live columns = [
    data_table.column("name", "Name"),
    data_table.column("sex", "Sex"),
    data_table.column("age", "Age"),
    data_table.column("care", "Care"),
  ]
    + @room_columns
    + [data_table.column("bus", "Bus", filter: true)]

  live table = data_table.table(@entries, entry => "{entry.id}", @columns, default_sort: "name")

  <div class="directory">
    <DataTable table={@table} label="Travelers" empty="Nobody is traveling yet.">
      view cell(entry, field) {
        if field == "name" {
          <button class="link" on.click={show_on_web(TravelerId(entry.id))}>{entry.name}</button>
        } else if @room_columns.find_where(column => column.field == field) is some(at) {
          {entry.rooms.get(at) else ""}
        } else {
          "{@table.cell_text(entry, field)}"
        }
      }
      view buttons() {
        <button on.click={download()}><Icon name={icons.download}/>"Download all as CSV"</button>
      }
    </DataTable>
  </div>
}

fn show_on_web(id: TravelerId) {
  focus.show(:ties)
  focus.select_all([id])
  sight.show_all()
}

fn download() {
  var formats: List<csv.ColumnFormat> = [:words, :general, :general, :general]
  formats.grow_by(@room_headings.size + 1, :words)
  var sheet = csv.Writer.for_people(',', formats)
  sheet.write_row(["Name", "Sex", "Age", "Care"] + @room_headings + ["Bus"])
  for entry in @entries {
    sheet.write_row([entry.name, entry.sex, "{entry.age}", entry.care] + entry.rooms + [entry.bus])
  }

  // Excel needs the first character to know that the rest is UTF-8.
  Files.download(File(["\u{feff}{sheet.take_text()}"], "{store.trip.name}.csv"))
}
