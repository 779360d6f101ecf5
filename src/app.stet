// The state of the interface, and what the leader can do to it. There are no ports here, so the
// caller says what day it is.
import time { Date }
import ./circle { Circle }
import ./follow_up { Question }
import ./forms { DetailsForm, NewsForm, SharingForm }
import ./listing { Listing }
import ./request { Words }
import ./sheet_file { SheetFile }
import ./sitting { Sitting }

pub type Screen =
  | home
  | sitting(Sitting)
  | list(Listing)
  | sheet
  | asking_permission(index: Size)
  | following_up(List<Question>)  // The first is being asked, and the others are still to come.

// The forms claim this, so that the view can prove that only f and o begin a round of questions.
pub spec fn begins_no_questions(was: Screen, now: Screen) -> Bool {
  (was is :asking_permission(_) or now is not :asking_permission(_))
    and (was is :following_up(_) or now is not :following_up(_))
}

// What can go wrong in a save. One save can raise any mix of these.
pub type Warning =
  | changed_elsewhere  // Nothing can be saved, since the requests on the disk were replaced.
  | not_saved          // The latest changes aren't on the disk.
  | sheet_behind       // The sheet couldn't be saved, brought up to date or removed.

// A form or a question that covers the screen.
pub type Dialog =
  | details(index: Size?, DetailsForm)  // The index is none for a new request.
  | sharing(index: Size, SharingForm)
  | news(index: Size, NewsForm)
  | remove_news(index: Size, position: Size, NewsForm)  // It then goes back to the form.
  | erase(index: Size)

pub data App {
  circle: Circle,
  screen: Screen = :home,
  dialog: Dialog? = none,
  // Why the open form wasn't accepted.
  mistake: forms.Mistake? = none,
  sheet_file: SheetFile = SheetFile(),
  // What went wrong in the latest save, each with its reason.
  warnings: Map<Warning, Text> = Map(),
}

pub fn App.new(circle: Circle) -> App {
  // No question or form is open to take the first keys for an answer.
  claim result.screen is :home and result.dialog is none and result.circle == circle

  App { circle: circle }
}

pub fn App.close_dialog(edit self) {
  @dialog = none
  @mistake = none
}

// Closes a form that has been saved, and goes on with any round of questions that it was opened in.
fn App.finish_form(edit self, today: Date) {
  claim @circle == old @circle
  claim begins_no_questions(old @screen, @screen)

  is_about_wishes = @dialog is some(:sharing(_, _))
  @close_dialog()
  match @screen {
    // The only form there is about wishes, so saving it answers the question.
    :asking_permission(index) => @ask_permission_from(index + 1, today)
    // An edit or news may have answered the question, but wishes can't have.
    :following_up(questions) => if not is_about_wishes { @follow_up(questions, today) }
    :home | :sitting(_) | :list(_) | :sheet => {}
  }
}

pub fn App.open_details(edit self, index: Size) {
  @dialog = :details(index, DetailsForm(@circle.requests[index].details))
}

pub fn App.submit_details(edit self, index: Size?, form: DetailsForm, today: Date) {
  claim circle.keeps_waiting_times(old @circle.requests, @circle.requests)
  claim circle.keeps_permissions(old @circle.requests, @circle.requests)
  claim every added in @circle.requests[(old @circle.requests).size..] { added.permission is none }
  claim begins_no_questions(old @screen, @screen)

  details = form.details() catch mistake {
    @mistake = mistake
    return
  }

  if index is some(existing) {
    @circle.set_details(existing, details, today)
    @finish_form(today)
  } else {
    @circle.add(details, today)
    @open_sharing(@circle.requests.size - 1, today)
  }
}

pub fn App.open_sharing(edit self, index: Size, today: Date) {
  // The form starts from this person's own wishes, and never from the leader's notes.
  claim @dialog is some(:sharing(about, form))
    and about == index
    and form == SharingForm(@circle.requests[index].wishes(), today)

  @dialog = :sharing(index, SharingForm(@circle.requests[index].wishes(), today))
  @mistake = none
}

fn App.wording_asked_about(self, index: Size) -> Words {
  expired = @circle.requests[index].wishes() else panic("private requests aren't asked about")
  expired.wording
}

// Opens the form for someone who is being asked again, so the day that has passed is left out.
pub fn App.open_renewal(edit self, index: Size) {
  claim @circle.requests[index].wishes() is some(was)
    and @dialog == :sharing(index, SharingForm { wording: was.wording })

  @dialog = :sharing(index, SharingForm { wording: @wording_asked_about(index) })
}

pub fn App.submit_sharing(edit self, index: Size, form: SharingForm, today: Date) {
  // What was typed is stored for this request alone, and a form that's refused changes nothing.
  claim if form.permission(today) succeeds {
    form.says(@circle.requests[index].permission, today)
  } else {
    @circle == old @circle and @mistake is not none
  }

  claim circle.keeps_others(old @circle.requests, @circle.requests, index)
  claim circle.keeps_waiting_times(old @circle.requests, @circle.requests)
  claim begins_no_questions(old @screen, @screen)

  permission = form.permission(today) catch mistake {
    @mistake = mistake
    return
  }

  @circle.set_permission(index, permission)
  @finish_form(today)
}

pub fn App.submit_news(edit self, index: Size, form: NewsForm, today: Date) {
  claim if form.entry(today) is some(entry) {
    @circle.requests[index].news == [entry] + (old @circle.requests)[index].news
  } else {
    @circle == old @circle
  }

  claim circle.keeps_others(old @circle.requests, @circle.requests, index)
  claim begins_no_questions(old @screen, @screen)

  if form.entry(today) is some(entry) { @circle.add_news(index, entry) }
  @finish_form(today)
}

// Goes to the next request that needs fresh permission, or home if there are no more.
pub fn App.ask_permission_from(edit self, first: Size, today: Date) {
  claim @circle == old @circle
  claim if @screen is :asking_permission(index) {
    first <= index and @circle.requests[index].needs_fresh_permission(today)
  }

  // It passes over nobody who should be asked.
  claim every index in first..@circle.requests.size {
    if @circle.requests[index].needs_fresh_permission(today) {
      @screen is :asking_permission(asked) and asked <= index
    }
  }

  found = @circle.requests[first..].find_where(held => held.needs_fresh_permission(today))
  @screen = if found is some(offset) { :asking_permission(first + offset) } else { :home }
}

pub fn App.renew(edit self, index: Size, today: Date) {
  // A "yes" allows the same words for 90 days from today.
  claim (old @circle.requests)[index].wishes() is some(was)
    and @circle.requests[index].permission is some(now)
    and now.wording == was.wording
    and now.given == today
    and now.last_day.day_number() == today.day_number() + 90

  claim circle.keeps_others(old @circle.requests, @circle.requests, index)
  claim circle.keeps_waiting_times(old @circle.requests, @circle.requests)

  @circle.set_permission(index, forms.usual_permission(@wording_asked_about(index), today))
  @ask_permission_from(index + 1, today)
}

pub fn App.keep_private(edit self, index: Size, today: Date) {
  claim @circle.requests[index].permission is none
  claim circle.keeps_others(old @circle.requests, @circle.requests, index)
  claim circle.keeps_waiting_times(old @circle.requests, @circle.requests)

  @circle.set_permission(index, none)
  @ask_permission_from(index + 1, today)
}

// Goes to the first of these questions that applies, or home if none does.
pub fn App.follow_up(edit self, questions: [Question], today: Date) {
  claim @circle == old @circle
  claim if @screen is :following_up(left) {
    left.first() is some(asked)
      and asked.applies(@circle.requests, today)
      and left.size <= questions.size
      and left == questions[questions.size - left.size..]
  } else {
    @screen is :home
  }

  // It passes over none that should be asked.
  claim every at, asked in questions {
    if asked.applies(@circle.requests, today) {
      @screen is :following_up(left) and left.size >= questions.size - at
    }
  }

  found = questions.find_where(asked => asked.applies(@circle.requests, today))
  @screen = if found is some(at) { :following_up(questions[at..]) } else { :home }
}

// Keeps a follow-up's question if it still applies, and otherwise goes on to the next.
pub fn App.resume_follow_ups(edit self, today: Date) {
  if @screen is :following_up(questions) { @follow_up(questions, today) }
}

// Goes on to the next request's follow-up, whatever is left to ask about this one.
pub fn App.pass_over(edit self, index: Size, today: Date) {
  if @screen is :following_up(questions) {
    @follow_up(questions.filter(asked => asked.index != index), today)
  }
}
