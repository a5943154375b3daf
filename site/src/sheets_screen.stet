// The table of sheets. Its search, filters and order are kept in the address.
import locale
import extra/data_table { DataTable, FilterOption, Query }
import ../../share/report { Status }
import ../../src/rooms
import ../../src/sheet_list
import ./layout { Shell }
import ./sheet_buttons { StatusBadge }
import ./words

view SheetsScreen(
  edit search: Text = "",
  edit filter: Text = "",
  edit sort: Text = "",
  edit page: Int = 1,
  edit page_size: Int = 25,
) at "/sheets" in Shell {
  live all_rooms = await Server.rooms.list()
  live found = await Server.sheet_list.find(Query {
    search: @search,
    filter: @filter,
    sort: @sort,
    page: @page,
    page_size: @page_size,
  })

  live query = Query {
    search: @search,
    filter: @filter,
    sort: @sort,
    page: @page,
    page_size: @page_size,
  }

  live columns = [
    data_table.column("date", "Day"),
    data_table.column("room", "Room", options: @all_rooms.map(it => FilterOption {
      value: it.id,
      label: it.details.name,
    })),
    data_table.column("guide", "Guide"),
    data_table.column("minutes", "Open"),
    data_table.column("lux_hours", "Lux-hours"),
    data_table.column(
      "status",
      "Status",
      options: Status.all.map(it => FilterOption { value: it.name, label: words.status(it) }),
      cell_class: "card-top",
    ),
  ]
  live table = data_table.table(
    @found.rows,
    row => row.id,
    @columns,
    @query,
    default_sort: "-date",
    server_total: @found.total,
    is_loading: @found.query != @query,
    own_filters: ["whose"],
    on.query: (@search, @filter, @sort, @page, @page_size) = value.parts(),
  )

  <title>"Sheets"</title>
  <hgroup>
    <h1>"Sheets"</h1>
    <p>"Each shows its own light. Where two overlap, the room is charged less than their sum."</p>
  </hgroup>
  <DataTable table={@table} label="Sheets" empty="No sheets have been handed in yet.">
    view filters() {
      <label>
        <input
          type="checkbox"
          checked={@query.filter_value("whose") == "mine"}
          on.change={@table.show(
            @query.with_filter_value("whose", if checked { "mine" } else { "" })
          )}
        />
        "Only mine"
      </label>
    }

    view cell(row, field) {
      match field {
        "date" => <a class="row-link" href="/sheets/{row.id}">{locale.date(row.date)}</a>
        "minutes" => "{if row.minutes == 0 { "Closed" } else { words.duration(row.minutes) }}"
        "lux_hours" => "{row.lux_hours.with_commas()}"
        "status" => <StatusBadge status={row.status}/>
        else => "{@table.cell_text(row, field)}"
      }
    }
  </DataTable>
}
