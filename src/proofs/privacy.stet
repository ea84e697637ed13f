// Shows that each way of reading the offers gives a shop the same rows in both States.
part of privacy

// Both lists are sorted by id and have the same ids, so they line up.
proof fn same_listing(a: State, b: State, user: User, part_id: Str) {
  require look_alike(a, b, user)

  spec ones = a.offers_for(part_id)
  spec others = b.offers_for(part_id)
  claim ones.size == others.size and every i in 0..ones.size {
    ones[i].0 == others[i].0 and offers_look_alike(ones[i].1, others[i].1, user)
  }

  same_members_sorted(ones.map(it => it.0), others.map(it => it.0), (x, y) => x < y)
}

proof fn same_own_offers(a: State, b: State, user: User, part_id: Str) {
  require look_alike(a, b, user)
  claim if access.own_offers(a, user, part_id) returns one
      and access.own_offers(b, user, part_id) returns other {
    identical(one, other)
  }

  same_listing(a, b, user, part_id)
  same_kept(
    a.offers_for(part_id),
    it => access.unsealed_for(user, it),
    b.offers_for(part_id),
    it => access.unsealed_for(user, it),
  )
}

proof fn same_own_offers_everywhere(a: State, b: State, user: User) {
  require look_alike(a, b, user)
  claim every id: Text {
    if access.own_offers(a, user, id) returns one and access.own_offers(b, user, id) returns other {
      identical(one, other)
    }
  } by {
    same_own_offers(a, b, user, id)
  }
}

proof fn same_own_keys(a: State, b: State, user: User) {
  require look_alike(a, b, user)
  claim if access.own_offer_keys(a, user) returns one
      and access.own_offer_keys(b, user) returns other {
    identical(one, other)
  }

  same_members_sorted(
    access.own_offer_keys(a, user),
    access.own_offer_keys(b, user),
    (x, y) => x > y,
  )
}

proof fn same_slots(a: State, b: State, user: User, part_id: Str, part: Part, today: Date) {
  require look_alike(a, b, user)
  claim if a.valid_slots(part_id, part, today) returns one
      and b.valid_slots(part_id, part, today) returns other {
    identical(one, other)
  }

  same_listing(a, b, user, part_id)
  same_kept(
    a.offers_for(part_id),
    it => a.valid_slot(it, part, today),
    b.offers_for(part_id),
    it => b.valid_slot(it, part, today),
  )
}

proof fn same_start(a: State, b: State, user: User, part_id: Str, part: Part, today: Date) {
  require look_alike(a, b, user)
  claim if quoting.earliest_start(a, user, part_id, part, today) returns one
      and quoting.earliest_start(b, user, part_id, part, today) returns other {
    identical(one, other)
  }
}

proof fn same_job(
  a: State,
  b: State,
  user: User,
  part_id: Str,
  part: Part,
  position: Size,
  won: access.Unsealed,
  today: Date,
) {
  require look_alike(a, b, user)
  claim if handoffs.job_at(a, user, part_id, part, position, won, today) returns one
      and handoffs.job_at(b, user, part_id, part, position, won, today) returns other {
    identical(one, other)
  }

  prove every at: Int { identical(a.winner(part_id, at), b.winner(part_id, at)) }
  prove every at: Int {
    identical(a.booked_slot(part_id, part, at), b.booked_slot(part_id, part, at))
  }

  prove every at: Int {
    progress.is_given_up(a, part_id, part, at) == progress.is_given_up(b, part_id, part, at)
  }

  prove if progress.trouble(a, part_id, part, position, today) returns one
      and progress.trouble(b, part_id, part, position, today) returns other {
    identical(one, other)
  }
}

proof fn same_job_everywhere(
  a: State,
  b: State,
  user: User,
  part_id: Str,
  part: Part,
  today: Date,
) {
  require look_alike(a, b, user)
  claim every at: (Size, access.Unsealed) {
    if handoffs.job_at(a, user, part_id, part, at.0, at.1, today) returns one
        and handoffs.job_at(b, user, part_id, part, at.0, at.1, today) returns other {
      identical(one, other)
    }
  } by {
    same_job(a, b, user, part_id, part, at.0, at.1, today)
  }
}

proof fn same_listed_offers(a: State, b: State, user: User, today: Date) {
  require look_alike(a, b, user)
  claim every it: (Text, Part, access.Unsealed) {
    if lists.as_listed_offer(a, it.0, it.1, it.2, today) returns one
        and lists.as_listed_offer(b, it.0, it.1, it.2, today) returns other {
      identical(one, other)
    }
  }
}

proof fn same_notices_everywhere(a: State, b: State, user: User) {
  require look_alike(a, b, user)
  claim every id: Text {
    if notices.notice_of(a, user, id) returns one and notices.notice_of(b, user, id) returns other {
      identical(one, other)
    }
  }
}

proof fn same_give_ups(a: State, b: State, user: User, part_id: Str) {
  require look_alike(a, b, user)

  spec ones = a.give_ups.all().under(part_id).to_list()
  spec others = b.give_ups.all().under(part_id).to_list()
  claim identical(
    ones.filter_map(row => giving_up.shown(a, user, part_id, row.1)),
    others.filter_map(row => giving_up.shown(b, user, part_id, row.1)),
  )

  same_members_sorted(ones.map(it => it.0), others.map(it => it.0), (x, y) => x < y)
  same_kept(
    ones,
    row => giving_up.shown(a, user, part_id, row.1),
    others,
    row => giving_up.shown(b, user, part_id, row.1),
  )
}

proof fn same_kept<T: Exact, U: Exact>(xs: [T], f: fn(T) -> U?, ys: [T], g: fn(T) -> U?) {
  require xs.size == ys.size and every i in 0..xs.size { identical(f(xs[i]), g(ys[i])) }
  claim identical(xs.filter_map(f), ys.filter_map(g))

  if xs.size > 0 { same_kept(xs[..xs.size - 1], f, ys[..ys.size - 1], g) }
}
