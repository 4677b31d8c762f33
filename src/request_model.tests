// A slow, plain board of requests, written from the ticket. It calls none of the server's code.
import ./model { Firm, Model, Person, Written }

// A request is named by how many were made before it. There are few, so that drawn steps meet.
pub type Number = Int where 0 <= it <= 3

pub type RequestStep =
  | ask(Person)
  | close(Person, Number)
  | delete(Person, Number)
  | recommend(Person, Number, Firm)
  | withdraw(Person, Number)
  | pass_15_days

pub data Asked {
  number: Int,
  asker: Person,
  age_in_days: Int = 0,
  is_closed: Bool = false,
  is_deleted: Bool = false,
  recommended: Map<Person, Firm> = Map(),
}

pub fn Asked.is_open(self) -> Bool { not @is_closed and not @is_deleted and @age_in_days < 30 }

pub fn Asked.can_be_read(self, model: Model) -> Bool {
  not @is_deleted and not model.disabled.has(@asker)
}

pub data Board { requests: List<Asked> = [] }  // oldest first

// Returns false if the step is refused.
pub fn Board.apply(edit self, model: Model, step: RequestStep) -> Bool {
  if not @allows(model, step) { return false }
  match step {
    :ask(asker) => @requests.push(Asked { number: @requests.size, asker })
    :close(_, number) => @requests[number].is_closed = true
    :delete(_, number) => @requests[number].is_deleted = true
    :recommend(author, number, firm) => @requests[number].recommended[author] = firm
    :withdraw(author, number) => { _ = @requests[number].recommended.swap_remove(author) }
    :pass_15_days => for edit request in @requests { request.age_in_days += 15 }
  }

  true
}

fn Board.allows(self, model: Model, step: RequestStep) -> Bool {
  match step {
    :ask(asker) => not model.disabled.has(asker)
      and @requests.count(it => it.asker == asker and it.is_open()) < 3
    :close(person, number) | :delete(person, number) =>
      @reaches(model, person, number) and @requests[number].asker == person
    :recommend(author, number, firm) => @reaches(model, author, number)
      and @requests[number].is_open()
      and @requests[number].asker != author
      and is_supported(model, author, firm)
    :withdraw(author, number) =>
      @reaches(model, author, number) and @requests[number].recommended.has(author)
    :pass_15_days => true
  }
}

fn Board.reaches(self, model: Model, person: Person, number: Int) -> Bool {
  not model.disabled.has(person) and @requests[number].can_be_read(model)
}

pub fn is_supported(model: Model, author: Person, firm: Firm) -> Bool {
  model.status(model.kept(firm)) is :open and model.review_by(author, firm)?.stars is some(4 | 5)
}

pub fn Board.open_for(self, model: Model, reader: Person) -> List<Asked> {
  @requests.reversed()
    .filter(it => it.is_open() and it.can_be_read(model))
    .sorted_by(it => model.distance(reader, it.asker))
}

// Each business that the reader is shown, in order, with its recommenders' reviews.
pub fn Asked.shortlist(self, model: Model, reader: Person) -> List<(Firm, List<Written>)> {
  var found = List<(Firm, List<Written>)>()
  for distance in 0..=3 {
    for count in reverse 1..Person.all.size {
      for firm in Firm.all {
        reviews = @reviews_recommending(model, reader, firm)
        if found.any(it => it.0 == firm) { continue }
        if reviews.count(it => model.distance(reader, it.author) == distance) == count {
          found.push((firm, reviews))
        }
      }
    }
  }

  found
}

fn Asked.reviews_recommending(self, model: Model, reader: Person, firm: Firm) -> List<Written> {
  model.shown(reader, firm).filter(it => {
    @recommended.get(it.author) is some(chosen)
      and model.kept(chosen) == firm
      and is_supported(model, it.author, firm)
  })
}
