// Who is seated and who is waiting. Only the session's own facilitator and admins get this.
import fields
import messages { translate }
import extra/data_table { actions_column, column }
import widgets/dialog
import ../../src/hosting
import ../../src/tables
import ../../src/tables { NamedGuest }
import ./words { say }

pub view GuestLists(id: Text, is_open: Bool) {
  live lists = Server.tables.guest_list(id)

  if @lists is some(found) {
    <Guests id={id} heading={translate("At the table")} guests={found.seated} is_open={is_open}/>
    <Guests id={id} heading={translate("Waiting list")} guests={found.waiting} is_open={is_open}/>
  } else if @lists.failure is some(failure) {
    <p class="alert danger">{failure.message}</p>
  }
}

data Row { id: Text, name: Text, number: Int, age: Text, district: Text }

Row is fields.Fields

fn Row.new(number: Int, guest: NamedGuest) -> Row {
  (age, district) = (guest.background.age, guest.background.district)
  Row { id: guest.id, name: guest.name, number, age: age.label, district: district.label }
}

view Guests(id: Text, heading: Text, guests: List<NamedGuest>, is_open: Bool) {
  live rows = List.filled_by(guests.size, i => Row(i + 1, guests[i]))
  live columns = [
    column("name", translate("Name"), width: 320),
    column("number", translate("Order"), width: 110),
    column("age", translate("Age group"), width: 180),
    column("district", translate("District")),
    actions_column(translate("Actions"), width: 110),
  ]
  live table = data_table.table(@rows, row => row.id, @columns, is_paged: false)

  fn remove(guest: Row) {
    is_sure = await dialog.confirm(
      say(:confirm_removal(guest.name)),
      detail: translate("We'll email them, and their place may go to someone else at once."),
      accept: translate("Remove"),
      is_destructive: true,
    )
    if is_sure { await Server.hosting.remove_guest(id, guest.id) }
  }

  <section>
    <h2>{heading}</h2>
    if guests.is_empty() {
      <p class="muted">{translate("Nobody so far.")}</p>
    } else {
      <data_table.Table table={@table} label={heading}>
        view cell(row, field) {
          if field != "actions" {
            "{@table.cell_text(row, field)}"
          } else if is_open {
            <button
              class="ghost small"
              aria-label={say(:remove(row.name))}
              on.click={await remove(row)}
            >
              {translate("Remove")}
            </button>
          }
        }
      </data_table.Table>
    }
  </section>
}
