// The log's names that are no signal's, and what each has been assigned to.
import fields
import extra/data_table { Query }
import ../rules/log_names { Assignment, Meaning }
import ../state/log

const names_per_page = 10

pub data NameRow { name: Text, scans: Int, choice: Text }

pub NameRow is fields.Fields

// An option's value is one of these words, or a signal's place in the list.
fn choice_for(meaning: Meaning) -> Text {
  match meaning {
    :named(place) | :assigned(place) => "{place}"
    :no_signal => "none"
    :unassigned => "unassigned"
  }
}

fn assignment_for(choice: Str) -> Assignment? {
  if choice == "none" { return :no_signal }
  :signal(log.signals[try choice.to_int()].name)
}

// Their places among the log's names.
live others = List
  .filled_by(log.meanings.size, place => place)
  .filter(place => log.meanings[place] is not :named(_))

pub view OtherNames() {
  var query = Query { page_size: names_per_page }

  // Every scan could have a name of its own, so this too is given a page at a time.
  live page = @query.page_of(@others)
  live rows = @page.rows.map(place => NameRow {
    name: log.contents.names[place].text,
    scans: log.contents.names[place].scans,
    choice: choice_for(log.meanings[place]),
  })

  live columns = [
    data_table.column("name", "Name in the log", sortable: false, cell_class: "wrap"),
    data_table.column("scans", "Scans", sortable: false),
    data_table.column("choice", "Assigned to", sortable: false),
  ]
  live table = data_table.table(
    @rows,
    row => row.name,
    @columns,
    @query,
    server_total: @page.total,
    on.query: @query = value,
  )

  if @page.total > 0 {
    <h3>"{@page.total.with_noun("name isn't", "names aren't")} in the profile"</h3>
    <data_table.Table table={@table} id="log-names" label="Other names">
      view cell(row, field) {
        match field {
          "name" => <span class="name">{row.name}</span>
          "scans" => "{row.scans.with_commas()}"
          else => <Choice row={row}/>
        }
      }
    </data_table.Table>
  }
  if @page.total > names_per_page { <data_table.Footer table={@table} label="Pages of names"/> }
}

view Choice(row: NameRow) {
  <select
    aria-label="Signal for {row.name}"
    value={row.choice}
    on.change={log.assign(row.name, assignment_for(value))}
  >
    <option value="unassigned">"Unassigned"</option>
    <option value="none">"No signal"</option>
    <optgroup label="Signals">
      for place, signal in log.signals key place {
        <option value="{place}">{signal.name}</option>
      }
    </optgroup>
  </select>
}
