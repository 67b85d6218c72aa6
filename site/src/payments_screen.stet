// The producers' table of every order, for matching payments to them.
import icons { Icon }
import extra/data_table { FilterOption, Query }
import ../../src/payments { OrderRow }
import ./badges { StageBadge }
import ./layout { Shell }
import ./payment_views { InstructionsEditor, PaidBox }

view PaymentsScreen(
  edit search: Text = "",
  edit filter: Text = "",
  edit sort: Text = "",
  edit page: Int = 1,
  edit page_size: Int = 25,
) at "/payments" in Shell {
  live query = Query {
    search: @search,
    filter: @filter,
    sort: @sort,
    page: @page,
    page_size: @page_size,
  }

  // This is awaited before the screen is drawn, so it can use the parameters, but not `@query`.
  live found = await Server.payments.orders(Query {
    search: @search,
    filter: @filter,
    sort: @sort,
    page: @page,
    page_size: @page_size,
  })

  live how_to_pay = await Server.payments.how_to_pay()
  live table = data_table.table(
    @found.rows,
    order => order.id,
    columns(),
    @query,
    server_total: @found.total,
    is_loading: @found.query != @query,
    on.query: (@search, @filter, @sort, @page, @page_size) = value.parts(),
  )
  var is_editing = false

  <title>"Payments"</title>
  <header>
    <hgroup>
      <h1>"Payments"</h1>
      <p>"Search by name or phone number, and tick each one as its money arrives."</p>
    </hgroup>
    <button class.primary={@how_to_pay.is_blank()} on.click={@is_editing = true}>
      <Icon name={icons.banknote}/>"Say how to pay"
    </button>
  </header>
  <data_table.DataTable
    table={@table}
    label="Orders"
    empty="Nobody has ordered yet."
    cell={OrderCell}
  />
  if @is_editing {
    <InstructionsEditor text={@how_to_pay} on.close={@is_editing = false}/>
  }
}

fn columns() -> List<data_table.Column> {
  ticks = [
    FilterOption { value: "true", label: "Paid" },
    FilterOption { value: "false", label: "Not paid" },
  ]
  [
    data_table.column("celebrant", "For", sortable: false, cell_class: "wrap"),
    data_table.column("host", "Ordered by", sortable: false, cell_class: "wrap"),
    data_table.column("phone", "Phone", sortable: false),
    data_table.column("segment", "Segment", sortable: false),
    data_table.column("stage", "Status", sortable: false),
    data_table.column("is_paid", "Payment", sortable: false, options: ticks),
  ]
}

view OrderCell(order: OrderRow, field: Text) {
  match field {
    "celebrant" => <a href="/greetings/{order.id}">{order.celebrant}</a>
    "host" => "{order.host}"
    "phone" => "{order.phone}"
    "segment" => if order.segment_id is some(id) and order.slot is some(slot) {
      <a href="/studio/{id}?tray=every">{slot.when()}</a>
    }
    "stage" => <StageBadge stage={order.stage}/>
    else => <PaidBox id={order.id} celebrant={order.celebrant} bill={order.bill}/>
  }
}
