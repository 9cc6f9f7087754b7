// How the confirmed order and its changes are saved.

part of amendments

// `is_canceled` has no default here, so that a save that has lost it can't reopen the order. Older
// saves don't have `is_stopped`, so an Order checks that against its reports instead.
pub data SavedConfirmed is Bytes {
  version: Version,
  quantity: Quantity,
  is_canceled: Bool,
  is_stopped: Bool = false,
}

pub SavedConfirmed is Json { omits_defaults = true }

pub Confirmed is StandIn {
  fn stand_in(self) -> SavedConfirmed {
    SavedConfirmed {
      version: @version,
      quantity: @quantity,
      is_canceled: @is_canceled,
      is_stopped: @is_stopped,
    }
  }

  fn from_stand_in(take saved: SavedConfirmed) -> Confirmed? {
    SavedConfirmed { version, quantity, is_canceled, is_stopped } = saved
    Confirmed { version, quantity, is_canceled, is_stopped }
  }
}

pub Amendments is Json { omits_defaults = true }

// Older saves have neither `agreed` nor `is_stopped`, so only the reports show that one was lost.
pub fn Amendments.fits_cuts_and_stops(self, reports: [News]) -> Bool {
  has_cut = reports.any(news => news is :cut(_, _))
  has_stop = reports.any(news => news is :stopped(_))
  if has_cut != (@agreed is not none) { return false }
  if @confirmed.is_stopped != (has_stop and not @confirmed.is_canceled) { return false }

  @confirmed.quantity == @agreed_total()
    or reports.any(news => news is :cut(total, _) and total == @confirmed.quantity)
}
