// Every home, to search and sort.
import fields
import extra/data_table { DataTable }
import ../../src/street_map { MappedHome }

data HomeRow { id: Text, address: Text, residents: Text, status: Text }

HomeRow is fields.Fields

fn row_for(home: MappedHome) -> HomeRow {
  status = if home.is_cut_off {
    "Cut off"
  } else if home.is_lived_in {
    "Lived in"
  } else if home.residents.is_empty() {
    "Empty"
  } else {
    "Invited"
  }

  HomeRow { id: home.id, address: home.address, residents: home.residents.join(", "), status }
}

pub view HomesTable(homes: List<MappedHome>, on.choose: Text) {
  live columns = [
    data_table.column("address", "Address"),
    data_table.column("residents", "Residents", cell_class: "wrap"),
    data_table.column("status", "Status", filter: true),
  ]
  live table = data_table.table(homes.map(row_for), row => row.id, @columns)

  <DataTable table={@table} label="Homes">
    view cell(row, field) {
      if field == "address" {
        <button class="link" on.click={on.choose(row.id)}>{row.address}</button>
      } else {
        {@table.cell_text(row, field)}
      }
    }
  </DataTable>
}
