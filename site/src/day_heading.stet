// The top of a day's column on the board, where a director closes the center for a holiday.
import icons { Icon }
import widgets/menus { Menu, MenuItem }
import ../../share/days
import ../../src/closures
import ../../src/week { Column }
import ./forms { Field, FormButtons, FormDialog }

pub view DayHeading(center_id: Text, column: Column, ...div) {
  live title = days.label(column.day)
  var is_closing = false

  <div ...>
    <strong>{@title}</strong>
    if column.is_open or column.closed_for is not none {
      <Menu class="ghost icon small" aria-label="Options for {@title}">
        view label() { <Icon name={icons.ellipsis}/> }
        if column.is_open {
          <MenuItem on.click={@is_closing = true}>"Close for the day"</MenuItem>
        } else {
          <MenuItem on.click={await Server.closures.reopen(center_id, column.day)}>
            "Open again"
          </MenuItem>
        }
      </Menu>
    }
    if @is_closing {
      <FormDialog title="Close on {@title}" on.close={@is_closing = false}>
        <form
          on.submit={
            await Server.closures.close(center_id, column.day, form)
            @is_closing = false
          }
        >
          <Field label="Reason, which parents will see" name="reason" required autofocus/>
          <FormButtons on.cancel={@is_closing = false}/>
        </form>
      </FormDialog>
    }
  </div>
}
