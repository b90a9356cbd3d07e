// Why cutting each offer down to the nights that help to earn it changes none of the lodge's
// totals.
part of checks

spec fn Checks.stay_for(self, booking: Booking) -> [LodgeNight] {
  booking.days().map(day => @night_for(booking.party, day))
}

spec fn Checks.stated_stay(self, booking: Booking) -> [LodgeNight] {
  booking.days().map(day => stated.lodge_night(@tariff, @room, booking.party, day))
}

pub proof fn totals_are_kept(checks: Checks, booking: Booking) {
  spec offers = checks.tariff.offers

  require stated.is_checked(checks.tariff, checks.room, booking)

  claim stated.lodge_quote(checks.tariff, checks.room, booking)
    == stated.lodge_total(offers, booking.days().map(day => checks.night_for(booking.party, day)))

  ours = checks.stay_for(booking)
  theirs = checks.stated_stay(booking)
  savings_are_kept(checks, booking, offers.size)
  amounts_are_kept(ours, theirs)
}

proof fn amounts_are_kept(ours: [LodgeNight], theirs: [LodgeNight]) {
  require ours.size == theirs.size and every at, night in ours {
    night.rate == theirs[at].rate
      and night.minimum == theirs[at].minimum
      and night.park_fees == theirs[at].park_fees
  }

  claim ours.sum(night => night.rate) == theirs.sum(night => night.rate)
  claim ours.sum(night => night.minimum) == theirs.sum(night => night.minimum)
  claim ours.sum(night => night.park_fees) == theirs.sum(night => night.park_fees)
}

// A stay that earns an offer keeps all its nights within it, and any other saves nothing either
// way.
proof fn savings_are_kept(checks: Checks, booking: Booking, count: Size) {
  spec offers = checks.tariff.offers
  spec ours = checks.stay_for(booking)
  spec theirs = checks.stated_stay(booking)

  require stated.is_checked(checks.tariff, checks.room, booking) and count <= offers.size

  claim stated.best_saving(offers[..count], ours) == stated.best_saving(offers[..count], theirs)

  if count > 0 {
    at = count - 1
    offer = offers[at]
    savings_are_kept(checks, booking, at)
    rates_are_kept(checks, booking, at)
    if stated.earns(checks.tariff, offer, booking.arrival, booking.nights) {
      prove stated.is_open(checks.tariff, booking.arrival)
    }
  }
}

proof fn rates_are_kept(checks: Checks, booking: Booking, at: Size) {
  spec tariff = checks.tariff
  spec end = booking.arrival + booking.nights
  spec ours = stated.rates_within(checks.stay_for(booking), at)
  spec theirs = stated.rates_within(checks.stated_stay(booking), at)

  require at < tariff.offers.size and booking.nights >= 0
  require every day in booking.arrival..end { stated.is_open(tariff, day) }

  spec offer = tariff.offers[at]
  claim ours.size <= theirs.size
  claim theirs.size == booking.days().count(day => stated.includes(offer.dates, day))
  claim if every day in booking.arrival..end { stated.is_in_earning_stay(tariff, offer, day) } {
    ours == theirs
  }

  decreases booking.nights

  if booking.nights > 0 {
    shorter = Booking { ..booking, nights: booking.nights - 1 }
    our_last = checks.night_for(booking.party, end - 1)
    their_last = stated.lodge_night(tariff, checks.room, booking.party, end - 1)
    rates_are_kept(checks, shorter, at)
    prove calendar.has_day(checks.calendar.nights, end - 1)
    prove their_last.offers.get(at) == stated.includes(offer.dates, end - 1)
    prove our_last.offers.get(at) == stated.helps_earn(tariff, offer, end - 1)
    prove booking.days() == shorter.days() + [end - 1]
    prove checks.stay_for(booking) == checks.stay_for(shorter) + [our_last]
    prove checks.stated_stay(booking) == checks.stated_stay(shorter) + [their_last]
    one_more_night(checks.stay_for(shorter), our_last, at)
    one_more_night(checks.stated_stay(shorter), their_last, at)
  }
}

proof fn one_more_night(nights: [LodgeNight], last: LodgeNight, at: Size) {
  spec before = stated.rates_within(nights, at)
  claim stated.rates_within(nights + [last], at)
    == if last.offers.get(at) == true { before + [last.rate] } else { before }
}
