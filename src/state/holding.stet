// Which of a term's seats are taken, what each jar holds for them, and what it has spare.
part of state

// A share that was ordered from can't go to someone else, even once its student has withdrawn.
fn Seat.is_taken(self, supply: Supply) -> Bool {
  @is_enrolled or supply.rations_any(@used) or supply.rations_any(@credited)
}

pub fn State.has_enough_seats(self, term_id: Str, supply: Supply) -> Bool {
  are_taken = @seats.all().under(term_id).map(row => row.read(seat => seat.is_taken(supply)))
  are_taken.count(is_taken => is_taken) <= supply.seats
}

// Whether the term's supply covers all of its students, and what they've used.
pub fn State.is_covered(self, term_id: Str) -> Bool {
  term = @terms.get(term_id) else return false
  @has_enough_seats(term_id, term.supply)
    and @seats.all()
      .under(term_id)
      .all(row => row.read(seat => term.supply.is_within_share(seat.used)))
}

fn Seat.ordered(self, ingredient: Str) -> Grams { @used.of(ingredient) + @credited.of(ingredient) }

// What each jar that's wanted has beyond all that's held in it. Older data may have less, which is
// called a gap.
fn State.surpluses(self, term_id: Str, term: Term, is_wanted: fn(Str) -> Bool) -> Map<Text, Grams> {
  names = term.supply.jars.keys().filter(name => is_wanted(name))
  if names.is_empty() { return Map() }

  // Each seat starts with a whole share held, and a free one has ordered nothing from the jars.
  shares = names.map(name => term.supply.share(name))
  var held = shares.map(share => share * term.supply.seats)
  for row in @seats.all().under(term_id) {
    row.read(seat => for at, name in names { held[at] -= min(seat.ordered(name), shares[at]) })
  }

  var surpluses = Map<Text, Grams>()
  for at, name in names {
    surpluses[name] = term.supply.jar(name) - term.drawn.of(name) - held[at]
  }

  surpluses
}

pub fn State.spare_in(self, term_id: Str, term: Term, is_wanted: fn(Str) -> Bool) -> Amounts {
  var spare = Amounts()
  for name, surplus in @surpluses(term_id, term, is_wanted) { spare.add(name, max(surplus, 0)) }
  spare
}

// Counting the spare reads every seat, so this counts only what can matter to this one. Without a
// credit, all that's left of a share is held.
pub fn State.spare_for(self, term_id: Str, term: Term, seat: Seat) -> Amounts {
  @spare_in(term_id, term, name => seat.credited.of(name) > 0)
}

// Whether a revision leaves each jar all that's held in it, or else no wider a gap than it had.
pub fn State.keeps_what_is_held(self, term_id: Str, term: Term, revised: Term) -> Bool {
  now = @surpluses(term_id, revised, _ => true)
  earlier = @surpluses(term_id, term, name => (now.get(name) else 0) < 0)
  now.all((name, surplus) => surplus >= min(earlier.get(name) else 0, 0))
}
