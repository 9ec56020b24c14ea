// The fleet list, which says why each boat may race or may not.
import fields
import icons { Icon }
import extra/data_table { DataTable, FilterOption }
import ../../share/measurements { Measure }
import ../../share/rulebook { Standing, standing_of }
import ../../src/boats { Register, ShownBoat }
import ../../src/classes { ShownClass }
import ./boat_classes { class_of }
import ./boat_forms { RegisterBoat }
import ./layout { Shell }
import ./move_dialog { MoveBoats }
import ./standing { Reason, ReasonText, StandingBadge }

data FleetRow {
  id: Text,
  name: Text,
  sail_number: Text,
  owner: Text,
  class: Text,
  length: Int,
  weight: Int,
  sail_area: Int,
  standing: Standing,
  reasons: List<Reason>,
  has_limits: Bool,
}

FleetRow is fields.Fields

fn row_for(class: ShownClass, boat: ShownBoat) -> FleetRow {
  book = class.rulebook
  figures = boat.details.measurements
  FleetRow {
    id: boat.id,
    name: boat.name,
    sail_number: boat.sail_number,
    owner: boat.owner,
    class: class.name,
    length: figures.length,
    weight: figures.weight,
    sail_area: figures.sail_area,
    standing: standing_of(book, boat.id, figures),
    reasons: standing.deciding_reasons(book, boat.id, figures),
    has_limits: not book.rules.is_empty(),
  }
}

view FleetScreen() at "/fleet" in Shell {
  live fleet = await Server.boats.fleet()
  live rows = @fleet.boats.map(boat => row_for(class_of(@fleet.classes, boat), boat))
  var is_registering = false

  <title>"The fleet"</title>
  <header>
    <hgroup><h1>"The fleet"</h1><p>{summary(@rows)}</p></hgroup>
    <button class="primary" on.click={@is_registering = true}>
      <Icon name={icons.plus}/>
      "Register a boat"
    </button>
  </header>
  <FleetTable rows={@rows} fleet={@fleet}/>
  if @is_registering {
    <RegisterBoat classes={@fleet.classes} on.close={@is_registering = false}/>
  }
}

fn summary(rows: [FleetRow]) -> Text {
  if rows.is_empty() { return "Every member's boats, and why each may race." }
  racing = rows.count(row => row.standing is not :out)
  exempt = rows.count(row => row.standing is :exempt)
  by_exemption = if exempt > 0 { ", {exempt} of them by exemption" } else { "" }
  "{racing} of {rows.size.with_noun("boat", "boats")} may race{by_exemption}."
}

view FleetTable(rows: List<FleetRow>, fleet: Register) {
  live class_names = fleet.classes.map(it => FilterOption { value: it.name, label: it.name })
  live standings = Standing.all.map(it => FilterOption { value: it.name, label: it.title })
  live columns = [
    data_table.column("name", "Boat", also_shows: ["sail_number"]),
    data_table.column("owner", "Owner", filter: true),
    data_table.column("class", "Class", options: @class_names),
    data_table.column("standing", "Standing", options: @standings, cell_class: "card-top"),
    data_table.column("why", "Why", cell_class: "wrap", has_data: false),
    data_table.column("length", "Length"),
    data_table.column("weight", "Weight"),
    data_table.column("sail_area", "Sail area"),
  ]
  live table = data_table.table(
    rows,
    row => row.id,
    @columns,
    default_sort: "name",
    selectable: fleet.may_move,
  )
  live selected = fleet.boats.filter(boat => @table.selected.has(boat.id))
  var is_moving = false

  <DataTable table={@table} label="The fleet" empty="Nobody has registered a boat yet.">
    view buttons() {
      if fleet.may_move {
        <button disabled={@selected.is_empty()} on.click={@is_moving = true}>
          "Move selected boats"
        </button>
      }
    }
    view cell(row, field) {
      match field {
        "name" => {
          <span class="name-cell">
            <a class="boat-name" href="/boats/{row.id}">{row.name}</a>
            <span class="sail-number">{row.sail_number}</span>
          </span>
        }
        "owner" => <span class="name-cell">{row.owner}</span>
        "class" => <span class="name-cell">{row.class}</span>
        "length" => "{Measure.length.text(row.length)}"
        "weight" => "{Measure.weight.text(row.weight)}"
        "sail_area" => "{Measure.sail_area.text(row.sail_area)}"
        "standing" => <StandingBadge standing={row.standing}/>
        "why" => <Why reasons={row.reasons} has_limits={row.has_limits}/>
        else => "{@table.cell_text(row, field)}"
      }
    }
  </DataTable>
  if @is_moving {
    <MoveBoats
      boats={@selected}
      classes={fleet.classes}
      on.move={@table.clear_selection()}
      on.close={@is_moving = false}
    />
  }
}

view Why(reasons: List<Reason>, has_limits: Bool) {
  <div class="why">
    for i, reason in reasons key i { <ReasonText reason={reason}/> }
    if reasons.is_empty() {
      <span class="muted">
        if has_limits { "Meets every limit" } else { "No limits are in force" }
      </span>
    }
  </div>
}
