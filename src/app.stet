// The state of the interface, and what the leader can do to it. There are no ports here, so the
// caller says what day it is.
import time { Date }
import ./circle { Circle }
import ./forms { DetailsForm, SharingForm }
import ./sitting { Sitting }

pub type Screen = home | sitting(Sitting) | sheet

// The view asks for the sheet's file, and main saves it.
pub type SheetFile = not_wanted | wanted | saved(path: Text)

// A form or a question that covers the screen.
pub type Dialog = details(DetailsForm) | sharing(index: Size, SharingForm)

pub data App {
  circle: Circle,
  screen: Screen = :home,
  dialog: Dialog? = none,
  // Why the open form wasn't accepted.
  mistake: forms.Mistake? = none,
  sheet_file: SheetFile = :not_wanted,
  // Why the latest changes aren't on the disk.
  save_problem: Text? = none,
}

pub fn App.close_dialog(edit self) {
  @dialog = none
  @mistake = none
}

pub fn App.submit_details(edit self, form: DetailsForm, today: Date) {
  details = form.details() catch mistake {
    @mistake = mistake
    return
  }

  @circle.add(details, today)
  @open_sharing(@circle.requests.size - 1, today)
}

pub fn App.open_sharing(edit self, index: Size, today: Date) {
  @dialog = :sharing(index, SharingForm(@circle.requests[index].permission, today))
  @mistake = none
}

pub fn App.submit_sharing(edit self, index: Size, form: SharingForm, today: Date) {
  permission = form.permission(today) catch mistake {
    @mistake = mistake
    return
  }

  @circle.set_permission(index, permission)
  @close_dialog()
}
