// Every run, rest, defrost and gap, to sort or filter. That's how to find the longest run.
import extra/data_table
import ../cursor
import ../session
import ../showing/events { Event, list_events }
import ../showing/words

pub view EventTable() {
  live columns = [
    data_table.column("what", "Event", filter: true),
    data_table.column("seconds", "Length", numeric: true),
    data_table.column("first_line", "Where"),
  ]
  live table = data_table.table(
    list_events(session.log, session.limits, session.activity),
    item => "{item.kind.name} {item.first_line}",
    @columns,
    default_sort: "first_line",
    is_paged: false,
  )

  <div class="events">
    <div><data_table.Filter table={@table} field="what"/></div>
    <data_table.Table table={@table} label="All events" cards={false} cell={EventCell}/>
  </div>
}

view EventCell(item: Event, field: Text) {
  match field {
    "what" => <span class="event-name" data-kind={item.kind.name}>{item.what}</span>
    "seconds" => "{item.length()}"
    else => <button class="link" title={item.when} on.click={cursor.point_at(item.lines())}>
      {words.rows(item.lines())}
    </button>
  }
}
