// Every shipper, whether or not its loads fit a trip.
import extra/data_table { DataTable, column }
import ../../src/shippers
import ./layout { Shell }
import ./pursuit { NextCall, StageBadge, stage_column }
import ./shipper_forms { AddShipperButton }

view ShippersScreen() at "/shippers" in Shell {
  live all = await Server.shippers.list()
  live columns = [
    column("details.name", "Shipper"),
    stage_column("pursuit.stage"),
    column("pursuit.next_call", "Next call"),
    column("owner", "Salesperson", filter: true),
    column("details.contact", "Contact"),
    column("details.phone", "Phone", sortable: false),
  ]
  live table = data_table.table(@all, shipper => shipper.id, @columns, default_sort: "details.name")

  <title>"Shippers"</title>
  <header>
    <hgroup>
      <h1>"Shippers"</h1><p>"Everyone we've heard of, and how far we've got with them."</p>
    </hgroup>
    <AddShipperButton/>
  </header>
  <DataTable table={@table} label="Shippers" empty="No shippers yet. Salespeople add them here.">
    view cell(shipper, field) {
      match field {
        "details.name" => <a class="row-link" href="/shippers/{shipper.id}">
          {shipper.details.name}
        </a>
        "pursuit.stage" => <StageBadge stage={shipper.pursuit.stage}/>
        "pursuit.next_call" => <NextCall pursuit={shipper.pursuit}/>
        else => "{@table.cell_text(shipper, field)}"
      }
    }
  </DataTable>
}
