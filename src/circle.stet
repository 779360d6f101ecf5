// All of a circle's requests, and the changes that can be made to them.
import time { Date }
import ./request { Details, Request, Standing }

// A request is known by its index in `requests`, which are in the order that they were added.
pub type Circle { pub readonly requests: List<Request> = [] }

pub fn Circle.new() -> Circle { Circle {} }

fn Circle.next_ticket(self) -> Size {
  claim every held in @requests { held.standing.ticket < result }

  var next: Size = 0
  for held in @requests { next = max(next, held.standing.ticket + 1) }
  next
}

pub fn Circle.add(edit self, details: Details, today: Date) {
  claim @requests.size == (old @requests).size + 1
  claim @requests[..@requests.size - 1] == old @requests

  // A newcomer never goes ahead of someone who is already waiting.
  claim every earlier in old @requests {
    earlier.standing.ticket < @requests[@requests.size - 1].standing.ticket
  }

  @requests.push(Request { details, standing: Standing { ticket: @next_ticket(), added: today } })
}
