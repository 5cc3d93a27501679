// What's written down beneath the map.
import extra/data_table { column }
import widgets/tabs
import ../session
import ../words { change_text }
import ./annals { Annal, annals_of, herd_book, title_changes }
import ./chart { Chart, Legend }

table Record | title: Str {
  fortune    | "Fortune"
  herd_book  | "Herd book"
  chronicle  | "Chronicle"
}

pub view Records() {
  var shown = Record.fortune
  live annals = annals_of(session.game)

  <tabs.Tabs
    id="records"
    aria-label="Records"
    items={Record.all}
    selected={@shown}
    on.select={@shown = value}
  >
    view label(record) { {record.title} }
  </tabs.Tabs>
  <tabs.Panel id="records">
    match @shown {
      :fortune => {
        <Chart annals={@annals}/>
        <Legend/>
      }
      :herd_book => <HerdBook/>
      :chronicle => {
        <TitleChanges/>
        <Chronicle annals={@annals}/>
      }
    }
  </tabs.Panel>
}

view HerdBook() {
  live columns = [
    column("owner", "Owner"),
    column("keeper", "Keeper"),
    column("valley", "Valley"),
    column("horses", "Horses", numeric: true),
    column("sheep", "Sheep", numeric: true),
    column("goats", "Goats", numeric: true),
    column("share", "Keeper's young", sortable: false),
  ]
  live table = data_table.table(herd_book(session.game), it => "{it.owner} {it.keeper}", @columns)

  <data_table.Table table={@table} label="Every herd on the steppe" cards={false}/>
}

view TitleChanges() {
  live changes = title_changes(session.game)

  if @changes.is_empty() { return }
  <ul class="titles" aria-label="Changes of title">
    for i, change in @changes key i {
      <li><strong>"Year {change.year}: "</strong> {change_text(change)}</li>
    }
  </ul>
}

view Chronicle(annals: List<Annal>) {
  live columns = [
    column("year", "Year", numeric: true),
    column("pasture", "Summer"),
    column("camp", "Winter"),
    column("winter", "Weather"),
    column("lost", "Lost", numeric: true),
    column("born", "Born", numeric: true),
    column("fortune", "Fortune", numeric: true),
    column("cousin", "Cousin", numeric: true),
  ]
  live table = data_table.table(annals.reversed(), it => "{it.year}", @columns)

  <data_table.Table
    table={@table}
    label="The years, by worth in sheep"
    empty="No year has passed yet."
    cards={false}
  >
    view cell(annal, field) {
      match field {
        "winter" => <span class="weather {annal.winter.name}">{annal.winter.title}</span>
        else => "{@table.cell_text(annal, field)}"
      }
    }
  </data_table.Table>
}
