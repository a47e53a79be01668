// What each of an application's requests resolves to.
import ./names { Id }
import ./resolve { Outcome, Request, Status }
import ./themes { Lineage }

pub data Application { id: Id, requests: List<Request> }
pub data Answer { request: Request, outcome: Outcome }

// The answers are sorted by name and form, and a repeated request has only one.
pub data Coverage { id: Id, answers: List<Answer> }

pub fn of(app: Application, lineage: Lineage) -> Coverage {
  // Every request is answered, and nothing else is.
  claim result.id == app.id
  claim every request in app.requests { result.answers.any(answer => answer.request == request) }
  claim every answer in result.answers { app.requests.has(answer.request) }
  claim result.is_from(lineage)

  var requests = app.requests.sorted_by(request => (request.name[..], request.form.sort_key()))
  requests.dedup()
  answers = requests.map(request => Answer { request, outcome: resolve.resolve(lineage, request) })
  Coverage { id: app.id, answers }
}

// Whether each answer is the one that this lineage gives.
pub spec fn Coverage.is_from(self, lineage: Lineage) -> Bool {
  every answer in @answers {
    resolve.resolve(lineage, answer.request) returns _
      and answer.outcome == resolve.resolve(lineage, answer.request)
  }
}

pub fn Answer.status(self) -> Status { @outcome.status(@request.form) }

pub fn Coverage.count(self, status: Status) -> Int {
  @answers.count(answer => answer.status() == status)
}

// Whether a request depends on a theme that couldn't be read, so that more may be needed than
// shows.
pub fn Coverage.has_unknown(self) -> Bool {
  claim result == any answer in @answers { answer.status() is :unknown }

  @count(:unknown) > 0
}

pub fn Coverage.is_complete(self) -> Bool {
  claim result == every answer in @answers { answer.status() is :own }

  @count(:own) == @answers.size
}
