// Recognizes someone who's already on the board. A second card would count them twice, or put them
// back on the waiting list after they had declined.
import unicode
import ./roster { Profile, Roster, Volunteer, VolunteerId }

pub type Identity { name: Text, email: Text }

// People's names are compared by this, in which any run of spaces is one. Unicode doesn't class the
// zero-width one as a space.
pub fn person_key(name: Str) -> Text {
  unicode.name_key(unicode.words(name.replace("\u{200b}", " ")).join(" "))
}

// Two entries are one person if their addresses match, or if either has none and their names do.
pub spec fn is_same_person(one: Profile, other: Profile) -> Bool {
  if unicode.lower(one.email).is_empty() or unicode.lower(other.email).is_empty() {
    person_key(one.name) == person_key(other.name)
  } else {
    unicode.lower(one.email) == unicode.lower(other.email)
  }
}

pub spec fn shares_address(one: Profile, other: Profile) -> Bool {
  not unicode.lower(one.email).is_empty() and unicode.lower(one.email) == unicode.lower(other.email)
}

pub spec fn Identity.is_of(self, profile: Profile) -> Bool {
  @name == person_key(profile.name) and @email == unicode.lower(profile.email)
}

pub fn Identity.new(profile: Profile) -> Identity {
  claim result.is_of(profile)

  Identity { name: person_key(profile.name), email: unicode.lower(profile.email) }
}

// Two people can share a name, so names only decide when an address is missing.
pub fn Identity.matches(self, other: Identity) -> Bool {
  if @email.is_empty() or other.email.is_empty() {
    @name == other.name
  } else {
    @email == other.email
  }
}

// Two entries that have no address don't share one.
fn Identity.has_same_address(self, other: Identity) -> Bool {
  not @email.is_empty() and @email == other.email
}

pub fn Identity.find_by_address(self, others: [Identity]) -> Int? {
  others.find_where(it => @has_same_address(it))
}

// Finds this person among others. An address is better evidence than a name, so it's tried first.
pub fn Identity.find_in(self, others: [Identity]) -> Int? {
  @find_by_address(others) else others.find_where(it => @matches(it))
}

// The same, but with each position that could be theirs.
pub fn Identity.find_all_in(self, others: [Identity]) -> List<Int> {
  positions = List.filled_by(others.size, at => at)
  by_address = positions.filter(at => @has_same_address(others[at]))
  if by_address.is_empty() { positions.filter(at => @matches(others[at])) } else { by_address }
}

pub spec fn is_index_of(identities: [Identity], cards: [Volunteer]) -> Bool {
  identities.size == cards.size and every at, it in cards { identities[at].is_of(it.profile) }
}

// A name isn't enough to go on if it fits several cards. Nor is it enough to put an address on a
// refusal: if that were a namesake's, the board would no longer know the person who declined.
pub type Doubt = several | refusal

pub spec fn is_in_doubt(cards: [Volunteer], person: Profile) -> Bool {
  not cards.any(it => shares_address(person, it.profile)) and any at, it in cards {
    is_same_person(person, it.profile)
      and ((it.stage == :declined and not unicode.lower(person.email).is_empty())
        or any earlier in 0..at { is_same_person(person, cards[earlier].profile) })
  }
}

pub fn doubt_about(person: Profile, identities: [Identity], cards: [Volunteer]) -> Doubt? {
  proved require is_index_of(identities, cards)
  claim (result is not none) == is_in_doubt(cards, person)

  identity = Identity(person)
  if identity.find_by_address(identities) is not none { return none }
  first = try identities.find_where(it => identity.matches(it))
  if identities.find_last_where(it => identity.matches(it)) != first { return :several }
  if not identity.email.is_empty() and cards[first].stage == :declined { :refusal } else { none }
}

// Finds another card for the person in a form, which may be editing the card `except`.
pub fn find_twin(roster: Roster, profile: Profile, except: VolunteerId?) -> Volunteer? {
  claim if result is some(twin) {
    roster.volunteers.has(twin) and twin.id != except and is_same_person(profile, twin.profile)
  } else {
    every it in roster.volunteers {
      it.id == except
        or not is_same_person(profile, it.profile)
        or is_older_twin(roster, it, except, profile)
    }
  }

  identity = Identity(profile)
  cards = roster.volunteers
  edited = cards.find_where(it => it.id == except).map(at => Identity(cards[at].profile))
  others = cards.filter(it => it.id != except and not is_excused(it, edited, identity))
  others[try identity.find_in(others.map(it => Identity(it.profile)))]
}

// An older board can have two cards whose names differ only in their spaces. Neither stands in the
// way of editing the other, unless they'd then share an address.
spec fn is_older_twin(
  roster: Roster,
  card: Volunteer,
  edited: VolunteerId?,
  typed: Profile,
) -> Bool {
  not shares_address(typed, card.profile) and any own in roster.volunteers {
    own.id == edited and is_same_person(own.profile, card.profile)
  }
}

// The code's own test for such a twin. `edited` is the form's card as it was before the edit.
fn is_excused(card: Volunteer, edited: Identity?, typed: Identity) -> Bool {
  before = edited else return false
  other = Identity(card.profile)
  before.matches(other) and not typed.has_same_address(other)
}

// An address is better evidence than a name, so a card that has theirs rules out any that don't.
spec fn could_be_theirs(card: Volunteer, person: Profile, cards: [Volunteer]) -> Bool {
  if cards.any(it => shares_address(person, it.profile)) {
    shares_address(person, card.profile)
  } else {
    is_same_person(person, card.profile)
  }
}

// If their name fits several cards, it takes all of those to be sure.
pub spec fn is_declined_in(cards: [Volunteer], person: Profile) -> Bool {
  cards.any(it => could_be_theirs(it, person, cards))
    and cards.all(it => it.stage == :declined or not could_be_theirs(it, person, cards))
}

pub fn has_declined(person: Profile, identities: [Identity], cards: [Volunteer]) -> Bool {
  proved require is_index_of(identities, cards)
  claim result == is_declined_in(cards, person)

  found = Identity(person).find_all_in(identities)
  not found.is_empty() and found.all(at => cards[at].stage == :declined)
}
