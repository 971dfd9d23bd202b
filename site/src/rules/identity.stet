// Recognizes someone who's already on the board. A second card would count them twice, or put them
// back on the waiting list after they had declined.
import unicode
import ./roster { Profile, Roster, Volunteer, VolunteerId }

pub type Identity { name: Text, email: Text }

// Two entries are one person if their addresses match, or if either has none and their names do.
pub spec fn is_same_person(one: Profile, other: Profile) -> Bool {
  if unicode.lower(one.email).is_empty() or unicode.lower(other.email).is_empty() {
    unicode.name_key(one.name) == unicode.name_key(other.name)
  } else {
    unicode.lower(one.email) == unicode.lower(other.email)
  }
}

pub spec fn shares_address(one: Profile, other: Profile) -> Bool {
  not unicode.lower(one.email).is_empty() and unicode.lower(one.email) == unicode.lower(other.email)
}

pub spec fn Identity.is_of(self, profile: Profile) -> Bool {
  @name == unicode.name_key(profile.name) and @email == unicode.lower(profile.email)
}

pub fn Identity.new(profile: Profile) -> Identity {
  claim result.is_of(profile)

  Identity { name: unicode.name_key(profile.name), email: unicode.lower(profile.email) }
}

// Two people can share a name, so names only decide when an address is missing.
pub fn Identity.matches(self, other: Identity) -> Bool {
  if @email.is_empty() or other.email.is_empty() {
    @name == other.name
  } else {
    @email == other.email
  }
}

// Finds this person among others. An address is better evidence than a name, so it's tried first.
pub fn Identity.find_in(self, others: [Identity]) -> Int? {
  others.find_where(it => not @email.is_empty() and it.email == @email)
    else others.find_where(it => @matches(it))
}

pub fn find_twin(roster: Roster, profile: Profile, except: VolunteerId?) -> Volunteer? {
  claim if result is some(twin) {
    roster.volunteers.has(twin) and twin.id != except and is_same_person(profile, twin.profile)
  } else {
    every it in roster.volunteers { it.id == except or not is_same_person(profile, it.profile) }
  }

  others = roster.volunteers.filter(it => it.id != except)
  others[try Identity(profile).find_in(others.map(it => Identity(it.profile)))]
}
