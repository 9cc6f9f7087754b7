// How the confirmed order and its changes are saved.

part of amendments

// `is_canceled` has no default here, so that a save that has lost it can't reopen the order. Older
// saves don't have `is_stopped`, so an Order checks that against its reports instead.
pub data SavedConfirmed is Bytes {
  version: Version,
  quantity: Quantity,
  is_canceled: Bool,
  is_stopped: Bool = false,
}

pub SavedConfirmed is Json { omits_defaults = true }

pub Confirmed is StandIn {
  fn stand_in(self) -> SavedConfirmed {
    SavedConfirmed {
      version: @version,
      quantity: @quantity,
      is_canceled: @is_canceled,
      is_stopped: @is_stopped,
    }
  }

  fn from_stand_in(take saved: SavedConfirmed) -> Confirmed? {
    SavedConfirmed { version, quantity, is_canceled, is_stopped } = saved
    Confirmed { version, quantity, is_canceled, is_stopped }
  }
}

// Reading one tests its claims, which are those of Amendments. A refusal names the fields of the
// first claim that fails.
pub type SavedAmendments {
  confirmed: Confirmed,
  unanswered: List<Request>,
  unsent: Change?,
  is_second_try: Bool = false,
  was_accepted: List<Bool>,
  // It's saved from the first cut on, even one that changed nothing, so that the reports show
  // whether a save has lost it. Until then, it's the confirmed quantity.
  agreed: Quantity?,
  allowance: Quantity = 0,
}
  claim @confirmed.quantity <= (@agreed else @confirmed.quantity)
  claim are_in_order(@unanswered)
  claim has_clean_end(@confirmed, @unanswered)
  claim are_newer(@unanswered, @confirmed, @was_accepted)
  claim is_last_accepted(@confirmed, @was_accepted)
  claim are_based_on(@unanswered, @confirmed)
  claim if @is_second_try {
    @unsent == :cancel and are_earlier_resizes(@unanswered, @was_accepted)
  }

pub SavedAmendments is Json { omits_defaults = true }

pub fn Amendments.to_saved(self, reports: [News]) -> SavedAmendments {
  claim result.agreed == if reports.any(news => news is :cut(_, _)) { @agreed } else { none }

  SavedAmendments {
    confirmed: @confirmed,
    unanswered: @unanswered,
    unsent: @unsent,
    is_second_try: @is_second_try,
    was_accepted: @was_accepted,
    agreed: if has_cut(reports) { @agreed } else { none },
    allowance: @allowance,
  }
}

// Returns none if the save disagrees with the reports about a cut or a stop.
pub fn Amendments.from_saved(take saved: SavedAmendments, reports: [News]) -> Amendments? {
  claim if result is not none {
    (saved.agreed is not none) == reports.any(news => news is :cut(_, _))
  }

  SavedAmendments {
    confirmed,
    unanswered,
    unsent,
    is_second_try,
    was_accepted,
    agreed,
    allowance,
  } = take saved

  // Older saves have neither `agreed` nor `is_stopped`, so only the reports show that one was lost.
  has_stop = reports.any(news => news is :stopped(_))
  if (agreed is not none) != has_cut(reports) { return none }
  if confirmed.is_stopped != (has_stop and not confirmed.is_canceled) { return none }

  quantity = confirmed.quantity
  total = agreed else quantity
  if total != quantity and not reports.any(news => news is :cut(to, _) and to == quantity) {
    return none
  }

  Amendments {
    confirmed,
    unanswered,
    unsent,
    is_second_try,
    was_accepted,
    agreed: total,
    allowance,
  }
}

// Each save asks this, and most orders have no cut. For those, `count` is faster than `any`.
fn has_cut(reports: [News]) -> Bool { reports.count(news => news is :cut(_, _)) > 0 }
