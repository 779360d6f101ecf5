// The state of the interface, and what the leader can do to it. There are no ports here, so the
// caller says what day it is.
import time { Date }
import ./circle { Circle }
import ./forms { DetailsForm }
import ./sitting { Sitting }

pub type Screen = home | sitting(Sitting)

// A form or a question that covers the screen.
pub type Dialog = details(DetailsForm)

pub data App {
  circle: Circle,
  screen: Screen = :home,
  dialog: Dialog? = none,
  // Why the open form wasn't accepted.
  mistake: forms.Mistake? = none,
  // Why the latest changes aren't on the disk.
  save_problem: Text? = none,
}

pub fn App.close_dialog(edit self) {
  @dialog = none
  @mistake = none
}

pub fn App.submit_details(edit self, form: DetailsForm, today: Date) {
  details = form.details() catch mistake {
    @mistake = mistake
    return
  }

  @circle.add(details, today)
  @close_dialog()
}
