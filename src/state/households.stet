// Who lives where, and who has only been invited to.
part of state

spec fn has_resident(db: State, home_id: Str) -> Bool {
  any user_id: Text { db.residents.row(user_id) == home_id }
}

pub fn State.is_lived_in(self, home_id: Str) -> Bool {
  claim result == has_resident(self, home_id)

  @residents.count_by(it => it.home, home_id) > 0
}

pub fn State.residents_of(self, home_id: Str) -> List<Text> {
  claim every user_id: Text { result.has(user_id) == (@residents.row(user_id) == home_id) }

  @residents.all_with_key(it => it.home, home_id).keys()
}

pub fn is_invited(accounts: members.Members, user_id: Str) -> Bool {
  accounts.get(user_id)?.invited == true
}

// Where the stewards have put someone, whether or not they've accepted.
pub fn State.listed_home(self, user_id: Str) -> Text? {
  @residents.get(user_id) else @invitees.get(user_id)
}

pub fn State.listed_at(self, home_id: Str) -> List<Text> {
  @residents_of(home_id) + @invitees.all_with_key(it => it.home, home_id).keys()
}

pub fn State.has_anyone_listed(self, home_id: Str) -> Bool {
  claim result == any user_id: Text {
    @residents.row(user_id) == home_id or @invitees.row(user_id) == home_id
  }

  @is_lived_in(home_id) or @invitees.count_by(it => it.home, home_id) > 0
}

pub fn State.move_in(edit self, user_id: Str, home_id: Str, has_accepted: Bool = true) {
  if not @homes.has(home_id) { fail home_is_gone() }
  @list_at(user_id, home_id, has_accepted)
  @claims.remove(user_id)
}

// Makes someone a resident or an invitee of the home that they're already listed at, if any.
pub fn State.set_accepted(edit self, user_id: Str, has_accepted: Bool) {
  @list_at(user_id, @listed_home(user_id) else return, has_accepted)
}

fn State.list_at(edit self, user_id: Str, home_id: Str, has_accepted: Bool) {
  if not @homes.has(home_id) { panic("a home that's in use isn't removed") }
  if has_accepted {
    @invitees.remove(user_id)
    @residents.put(user_id, home_id)
  } else {
    @residents.remove(user_id)
    @invitees.put(user_id, home_id)
  }
}

pub fn State.move_out(edit self, user_id: Str) {
  @residents.remove(user_id)
  @invitees.remove(user_id)
  @claims.remove(user_id)
}
