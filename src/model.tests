// A slow, plain neighborhood, written from SPEC.md and NOTES.md. It calls none of the server's
// code.
import ../share/statuses { Status }

// There are few of each, so that drawn steps often meet. Both are in the order of their names.
pub type Person = ann | bo | cy | di | ed
pub type Firm = able | best | drip | zed
type Stars = Int where 1 <= it <= 5

pub type Step =
  | trust(Person, Person)
  | distrust(Person, Person)
  | write(Person, Firm, Stars)
  | update(Person, Firm, Stars)
  | delete(Person, Firm)
  | merge(duplicate: Firm, kept: Firm)
  | separate(Firm)
  | set_status(Firm, Status)
  | disable(Person)
  | enable(Person)
  | restart

pub data Written { author: Person, firm: Firm, stars: Int }

pub data Model {
  ticks: Set<(Person, Person)> = Set(),
  reviews: List<Written> = [],  // oldest first
  merged_into: Map<Firm, Firm> = Map(),
  statuses: Map<Firm, Status> = Map(),
  disabled: Set<Person> = Set(),
}

// Returns false if the step is refused.
pub fn Model.apply(edit self, step: Step) -> Bool {
  if not @allows(step) { return false }
  match step {
    :trust(truster, other) => { _ = @ticks.add((truster, other)) }
    :distrust(truster, other) => { _ = @ticks.swap_remove((truster, other)) }
    :write(author, firm, stars) => @reviews.push(Written { author, firm, stars })
    :update(author, firm, stars) => if @written_of(author, firm) is some(own)
        and own.stars != stars {
      @reviews.retain(it => it != own)
      @reviews.push(Written { ..own, stars })
    }
    :delete(author, firm) => {
      @reviews = @reviews.filter(it => it.author != author or @kept(it.firm) != @kept(firm))
    }
    :merge(duplicate, kept) => @merged_into[duplicate] = kept
    :separate(firm) => { _ = @merged_into.swap_remove(firm) }
    :set_status(firm, status) => @statuses[firm] = status
    :disable(person) => { _ = @disabled.add(person) }
    :enable(person) => { _ = @disabled.swap_remove(person) }
    :restart => {}
  }

  true
}

fn Model.allows(self, step: Step) -> Bool {
  match step {
    :trust(truster, other) =>
      not @disabled.has(truster) and other != truster and @sees(truster, other)
    :distrust(truster, _) => not @disabled.has(truster)
    :write(author, firm, _) => @may_review(author, firm) and @review_by(author, firm) is none
    :update(author, firm, _) => @may_review(author, firm) and @written_of(author, firm) is not none
    :delete(author, firm) => not @disabled.has(author) and @review_by(author, firm) is not none
    :merge(duplicate, kept) =>
      duplicate != kept and @is_listed(kept) and not @merged_into.values().has(duplicate)
    else => true
  }
}

fn Model.may_review(self, author: Person, firm: Firm) -> Bool {
  not @disabled.has(author) and @is_listed(@kept(firm))
}

pub fn Model.kept(self, firm: Firm) -> Firm { @merged_into.get(firm) else firm }
pub fn Model.status(self, firm: Firm) -> Status { @statuses.get(firm) else :open }

pub fn Model.is_listed(self, firm: Firm) -> Bool {
  @kept(firm) == firm and @status(firm) is not :removed
}

pub fn Model.review_by(self, author: Person, firm: Firm) -> Written? {
  @reviews.last_where(it => it.author == author and @kept(it.firm) == @kept(firm))
}

// Their review of just this listing, even if a newer one of a duplicate hides it.
pub fn Model.written_of(self, author: Person, firm: Firm) -> Written? {
  @reviews.first_where(it => it.author == author and it.firm == firm)
}

pub fn Model.distance(self, reader: Person, other: Person) -> Int {
  if other == reader { return 0 }
  if @ticks.has((reader, other)) { return 1 }
  if @links(reader, other).is_empty() { 3 } else { 2 }
}

pub fn Model.links(self, reader: Person, other: Person) -> List<Person> {
  Person.all.filter(friend => @ticks.has((reader, friend)) and @ticks.has((friend, other)))
}

pub fn Model.sees(self, reader: Person, other: Person) -> Bool {
  not @disabled.has(other) or @distance(reader, other) <= 2
}

// Whom the truster's page lists for the reader, who is never told that they're trusted.
pub fn Model.trusted(self, reader: Person, truster: Person) -> List<Person> {
  Person.all.filter(it => @ticks.has((truster, it)) and it != reader and @sees(reader, it))
}

// The nearest come first, and then the newest.
pub fn Model.shown(self, reader: Person, firm: Firm) -> List<Written> {
  @reviews.reversed()
    .filter(it => @review_by(it.author, firm) == it and @sees(reader, it.author))
    .sorted_by(it => @distance(reader, it.author))
}

pub fn Model.counted(self, reader: Person, firm: Firm) -> List<Written> {
  all = Person.all.filter_map(author => @review_by(author, firm))
  for distance in 0..=2 {
    circle = all.filter(it => @distance(reader, it.author) == distance)
    if not circle.is_empty() { return circle }
  }

  []
}
