// Every shipper, whether or not its loads fit a trip.
import extra/data_table { DataTable, column }
import ../../src/shippers
import ./layout { Shell }
import ./shipper_forms { AddShipperButton }

view ShippersScreen() at "/shippers" in Shell {
  live all = await Server.shippers.list()
  live columns = [
    column("name", "Shipper"),
    column("owner", "Salesperson", filter: true),
    column("contact", "Contact"),
    column("phone", "Phone", sortable: false),
  ]
  live table = data_table.table(@all, shipper => shipper.id, @columns, default_sort: "name")

  <title>"Shippers"</title>
  <header>
    <hgroup>
      <h1>"Shippers"</h1><p>"Everyone we've heard of, and how far we've got with them."</p>
    </hgroup>
    <AddShipperButton/>
  </header>
  <DataTable table={@table} label="Shippers" empty="No shippers yet. Salespeople add them here.">
    view cell(shipper, field) {
      match field {
        "name" => <a class="row-link" href="/shippers/{shipper.id}">{shipper.name}</a>
        else => "{@table.cell_text(shipper, field)}"
      }
    }
  </DataTable>
}
