// A button that opens the farm's form for a new booking.
import icons { Icon }
import widgets/dialog
import widgets/toasts
import ../../share/calendar { Friday }
import ../../src/bookings { Added }
import ./layout { Field }
import ./weekend_select { WeekendSelect }

pub view AddBooking(fridays: [Friday], ...button) {
  var is_open = false

  <button on.click={@is_open = true} ...><Icon name={icons.plus}/>"Add a booking"</button>
  if @is_open {
    <dialog.AlertDialog aria-label="New booking" on.close={@is_open = false}>
      <form
        on.submit={
          // allow(unchecked-edit): What's typed here never replaces anything that's saved.
          added = await Server.bookings.add(form)
          @is_open = false
          announce(added)
        }
      >
        <h2>"New booking"</h2>
        <WeekendSelect fridays={fridays}/>
        <Field label="Party's name" name="name" required autocomplete="off" autofocus/>
        <Field label="Email (optional)" name="email" type="email" autocomplete="off"/>
        <p class="muted">
          "With an address, they sign in and answer for themselves. Without one, you answer for them."
        </p>
        <footer>
          <button class="primary">"Book them in"</button>
          <button type="button" on.click={@is_open = false}>"Cancel"</button>
        </footer>
      </form>
    </dialog.AlertDialog>
  }
}

fn announce(added: Added) {
  if added.asked_as is some(name) {
    // This stays until it's dismissed, since the party isn't under the name that was typed.
    toasts.show(
      "They had already asked, as {name}. They're booked in under that name.",
      kind: :success,
      duration: 0s,
    )
  } else {
    toasts.show("They're booked in.", kind: :success)
  }
}
