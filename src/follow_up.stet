// Which requests need following up, and what to ask about them.
import time { Date }
import ./request { Request }

pub type Subject = event | urgency

pub data Question { index: Size, subject: Subject }

pub fn Subject.applies_to(self, held: Request, today: Date) -> Bool {
  held.is_active(today) and match self {
    :event => held.details.event is some(event)
      and event < today
      and not held.news.any(entry => entry.heard > event)
    :urgency => held.has_urgency_lapsed(today)
  }
}

pub fn Question.applies(self, requests: [Request], today: Date) -> Bool {
  @subject.applies_to(requests[@index], today)
}

pub fn is_needed(held: Request, today: Date) -> Bool {
  spec awaits_news = held.details.event is some(event)
    and event.day_number() < today.day_number()
    and every entry in held.news { entry.heard.day_number() <= event.day_number() }
  claim result == (held.is_active(today) and (held.has_urgency_lapsed(today) or awaits_news))

  // No request that's ticked as urgent loses its priority without the leader being asked.
  claim if held.is_active(today) and held.details.is_urgent {
    held.counts_as_urgent(today) or result
  }

  Subject.all.any(subject => subject.applies_to(held, today))
}

// Returns the indexes of the requests that need following up, with the longest wait first.
pub fn due(requests: [Request], today: Date) -> List<Size> {
  claim every index, held in requests { result.has(index) == is_needed(held, today) }
  claim every index in result { index < requests.size }
  claim result.all_distinct(index => index)
  claim every later in 0..result.size {
    every earlier in 0..later {
      requests[result[earlier]].standing.ticket <= requests[result[later]].standing.ticket
    }
  }

  var indexes = List<Size>()
  for index, held in requests {
    invariant indexes.all_distinct(each => each) and every earlier in indexes { earlier < index }

    if is_needed(held, today) { indexes.push(index) }
  }

  indexes.sorted_by(index => requests[index].standing.ticket)
}

// Lists both questions for each request that's due. An answer or an edit can change which of them
// apply, so that's decided as each is reached.
pub fn questions(requests: [Request], today: Date) -> List<Question> {
  claim every index, held in requests {
    every subject: Subject {
      if subject.applies_to(held, today) { result.has(Question { index, subject }) }
    }
  }

  due(requests, today)
    .flat_map(index => [Question { index, subject: :event }, Question { index, subject: :urgency }])
}
