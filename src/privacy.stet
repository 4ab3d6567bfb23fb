// Proves that one courier can't see or touch another's deliveries. Nothing calls this code.
part of state

// Everything that a connection does with the saved state. Add a case for each new one.
pub type Action =
  | open(survey: Survey?, paid_speed: Speed)
  | find
  | look
  | look_at_checksums
  | assign(wanted: Size)
  | settle(is_intact: Bool, took: Duration)
  | amend(Amendment)
  | end_as_changed
  | cancel

// All that a connection learns from an action. Its lines are made from this, the time and the map.
type Outcome =
  | done(Delivery, Range?, Verdict?)
  | found(Delivery?)
  | checksums(Checksums?)
  | refused(Refusal)

fn State.act(edit self, link: Link, action: Action, now: Now) -> Outcome {
  claim identical(@row_of(link), match result {
    :done(delivery, _, _) => some(delivery)
    :found(_) | :checksums(_) | :refused(_) => (old self).row_of(link)
  })

  // Only an amendment changes the terms of its delivery.
  claim if action is not :amend(_) and (old self).row_of(link) is some(was) {
    @row_of(link) is some(next) and next.has_terms_of(was)
  }

  // Only a cancel ends a delivery as cancelled.
  claim if action is not :cancel and @row_of(link)?.ending == :cancelled {
    (old self).row_of(link)?.ending == :cancelled
  }

  // Once a delivery has ended, nothing that its connections do changes anything, so they can't
  // touch the name's next delivery.
  claim if (old self).has_ended(link) { identical(self, old self) }

  // Nor can a connection with other first terms touch one that's still going.
  claim if (old self).row_of(link) is none and (old self).is_name_taken(link.key, now.date) {
    identical(self, old self)
  }

  // Apart from its own delivery, it only retires the last one of its name and forgets its courier's
  // old ones, when it starts a new one.
  spec is_new = action is :open(_, _) and (old self).is_new(link, now.date)
  claim every key: DeliveryKey {
    if key == link.key {
      true
    } else if is_new and key.0 == link.key.0 and has_expired(old @deliveries, key, now.date) {
      @deliveries.row(key) is none and @checksums.row(key) is none
    } else {
      @has_same_rows(old self, key)
    }
  }

  claim every key: RetiredKey {
    if key == link.retired_key() and action is :cancel {
      true
    } else if is_new and (old self).would_retire(key, link, now.date) and result is :done(_, _, _) {
      identical(@retired.row(key), (old @deliveries).row(link.key))
    } else if is_new and key.0 == link.key.0 and has_expired(old @retired, key, now.date) {
      @retired.row(key) is none
    } else {
      identical(@retired.row(key), (old @retired).row(key))
    }
  }

  {
    var range: Range? = none, verdict: Verdict? = none
    match action {
      :open(survey, paid_speed) => @open(link, survey, paid_speed, now)
      :find => return :found(@find(link))
      :look => {}
      :look_at_checksums => return :checksums(@checksums_for(link))
      :assign(wanted) => range = @assign(link, wanted, now)
      :settle(is_intact, took) => @settle(link, is_intact, took, now)
      :amend(amendment) => verdict = @amend(link, amendment, now)
      :end_as_changed => @end_as_changed(link)
      :cancel => @cancel(link)
    }

    Outcome.done(@delivery_for(link), range, verdict)
  } catch refusal {
    :refused(refusal)
  }
}

// **Nobody else can spend my cap,** or change my delivery in any other way.
pub fn leaves_others_alone(
  edit state: State,
  link: Link,
  action: Action,
  now: Now,
  other: DeliveryKey,
  other_terms: Terms,
) -> Bool fails nothing {
  claim result

  if other.0 == link.key.0 { return true }
  retired = retired_key(other, other_terms)
  before = (state.deliveries.get(other), state.checksums.get(other), state.retired.get(retired))
  _ = state.act(link, action, now)
  (state.deliveries.get(other), state.checksums.get(other), state.retired.get(retired)) == before
}

// **Nobody else can see my delivery.** Adding, changing or removing it makes no difference to the
// outcome of another courier's action, refusals included. Afterward the two states still differ in
// just that delivery, so the same goes for all later actions.
pub fn others_change_no_outcome(
  edit state: State,
  link: Link,
  action: Action,
  now: Now,
  other: DeliveryKey,
  secret: Delivery?,
  secret_checksums: Checksums?,
  secret_terms: Terms,
  secret_retired: Delivery?,
) -> ProofOnly<Bool> fails nothing {
  claim result

  if other.0 == link.key.0 { return proof_only(true) }
  var altered = copy state
  if secret is some(delivery) {
    // allow(lost-edit): the copy is only there to be compared.
    altered.deliveries.put(other, delivery)
  } else {
    altered.deliveries.remove(other)
  }

  if secret_checksums is some(checksums) {
    // allow(lost-edit): as above.
    altered.checksums.put(other, checksums)
  } else {
    altered.checksums.remove(other)
  }

  retired = retired_key(other, secret_terms)
  if secret_retired is some(delivery) {
    // allow(lost-edit): as above.
    altered.retired.put(retired, delivery)
  } else {
    altered.retired.remove(retired)
  }

  proof uses_same_quota(state.deliveries, altered.deliveries, link.key.0, true, now.date)
  proof uses_same_quota(state.deliveries, altered.deliveries, link.key.0, false, now.date)
  proof uses_same_quota(state.retired, altered.retired, link.key.0, true, now.date)
  proof uses_same_quota(state.retired, altered.retired, link.key.0, false, now.date)
  prove identical(state.retired.row(link.retired_key()), altered.retired.row(link.retired_key()))
  prove state.has_same_rows(altered, link.key)
  prove identical(state.row_of(link), altered.row_of(link))
  prove state.is_name_taken(link.key, now.date) == altered.is_name_taken(link.key, now.date)
  prove state.quota_used(link.key.0, true, now.date)
    == altered.quota_used(link.key.0, true, now.date)
  prove state.quota_used(link.key.0, false, now.date)
    == altered.quota_used(link.key.0, false, now.date)
  prove state.has_room(link.key.0, now.date) == altered.has_room(link.key.0, now.date)
  outcome = state.act(link, action, now)
  altered_outcome = altered.act(link, action, now)
  prove identical(outcome, altered_outcome) by { cases action }
  prove state.has_same_rows(altered, link.key) by { cases action }
  prove identical(
    state.retired.row(link.retired_key()),
    altered.retired.row(link.retired_key()),
  ) by {
    cases action
  }

  prove every key: DeliveryKey { key == other or state.has_same_rows(altered, key) }
  prove every key: RetiredKey {
    key == retired or identical(state.retired.row(key), altered.retired.row(key))
  }

  proof_only(
    identical(outcome, altered_outcome)
      and every key: DeliveryKey { key == other or state.has_same_rows(altered, key) }
      and every key: RetiredKey {
        key == retired or identical(state.retired.row(key), altered.retired.row(key))
      }
  )
}
