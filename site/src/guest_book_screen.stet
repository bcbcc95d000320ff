// The farm's table of all its bookings, which is also the way to a past weekend.
import extra/data_table { DataTable, column }
import ../../src/guest_book
import ./layout { Shell }

view GuestBookScreen() at "/guest-book" in Shell {
  live entries = await Server.guest_book.entries()
  live columns = [
    column("name", "Party"),
    column("friday", "Weekend", also_shows: ["weekend"]),
    column("email", "Email"),
    column("status", "Status", filter: true),
    column("pitch", "Pitch"),
  ]
  live table = data_table.table(@entries, entry => entry.id, @columns, default_sort: "-friday")

  <title>"Guest book"</title>
  <hgroup><h1>"Guest book"</h1><p>"Every party, past and to come."</p></hgroup>
  <DataTable table={@table} label="Bookings" empty="Nobody has booked yet.">
    view cell(entry, field) {
      match field {
        "friday" => <a href="/weekends/{entry.friday}">{entry.weekend}</a>
        else => "{@table.cell_text(entry, field)}"
      }
    }
  </DataTable>
}
