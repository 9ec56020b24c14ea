// The fleet list.
import fields
import icons { Icon }
import extra/data_table { DataTable }
import ../../share/measurements { Measure }
import ../../src/boats { ListedBoat }
import ./boat_forms { RegisterBoat }
import ./layout { Shell }

data FleetRow {
  id: Text,
  name: Text,
  sail_number: Text,
  owner: Text,
  length: Int,
  weight: Int,
  sail_area: Int,
}

FleetRow is fields.Fields

fn row_for(boat: ListedBoat) -> FleetRow {
  figures = boat.details.measurements
  FleetRow {
    id: boat.id,
    name: boat.details.name,
    sail_number: boat.details.sail_number,
    owner: boat.owner,
    length: figures.length,
    weight: figures.weight,
    sail_area: figures.sail_area,
  }
}

view FleetScreen() at "/" in Shell {
  live fleet = await Server.boats.fleet()
  var is_registering = false

  <title>"The fleet"</title>
  <header>
    <hgroup><h1>"The fleet"</h1><p>{@fleet.boats.size.with_noun("boat", "boats")}</p></hgroup>
    <button class="primary" on.click={@is_registering = true}>
      <Icon name={icons.plus}/>
      "Register a boat"
    </button>
  </header>
  <FleetTable rows={@fleet.boats.map(boat => row_for(boat))}/>
  if @is_registering { <RegisterBoat on.close={@is_registering = false}/> }
}

view FleetTable(rows: List<FleetRow>) {
  live columns = [
    data_table.column("name", "Boat", also_shows: ["sail_number"]),
    data_table.column("owner", "Owner", filter: true),
    data_table.column("length", "Length"),
    data_table.column("weight", "Weight"),
    data_table.column("sail_area", "Sail area"),
  ]
  live table = data_table.table(rows, row => row.id, @columns, default_sort: "name")

  <DataTable table={@table} label="The fleet" empty="Nobody has registered a boat yet.">
    view cell(row, field) {
      match field {
        "name" => {
          {row.name}
          <span class="sail-number">{row.sail_number}</span>
        }
        "length" => "{Measure.length.text(row.length)}"
        "weight" => "{Measure.weight.text(row.weight)}"
        "sail_area" => "{Measure.sail_area.text(row.sail_area)}"
        else => "{@table.cell_text(row, field)}"
      }
    }
  </DataTable>
}
