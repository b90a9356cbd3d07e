// Which stays are checked, and which nights help them to earn an offer.
part of stated

pub spec fn fits(room: Room, party: Party) -> Bool {
  party.adults <= room.max_adults and party.adults + party.children.size <= room.max_guests
}

// A party's stay, whose first night is the day `arrival`.
pub spec data Booking { party: Party, arrival: Int, nights: Int }

pub spec fn Booking.days(self) -> [Int] { range_list(@arrival, @arrival + @nights) }

// The stay from the day `arrival` is open throughout, long enough for some plan, and no longer than
// `check_up_to_nights`.
pub spec fn is_checked_stay(tariff: Tariff, arrival: Int, nights: Int) -> Bool {
  nights <= tariff.check_up_to_nights
    and tariff.channel.plans.any(plan => plan.min_stay <= nights)
    and every day in arrival..arrival + nights { is_open(tariff, day) }
}

// It's a checked stay, by a party that fits the room.
pub spec fn is_checked(tariff: Tariff, room: Room, booking: Booking) -> Bool {
  fits(room, booking.party) and is_checked_stay(tariff, booking.arrival, booking.nights)
}

// It's a checked stay, with enough nights within the offer's dates.
pub spec fn earns(tariff: Tariff, offer: Offer, arrival: Int, nights: Int) -> Bool {
  is_checked_stay(tariff, arrival, nights)
    and range_list(arrival, arrival + nights).count(day => includes(offer.dates, day)) >= offer.stay
}

pub spec fn is_in_earning_stay(tariff: Tariff, offer: Offer, day: Int) -> Bool {
  opaque
  any arrival: Int {
    any nights: Int {
      earns(tariff, offer, arrival, nights) and arrival <= day < arrival + nights
    }
  }
}

// The night counts toward the offer in some checked stay that earns it.
pub spec fn helps_earn(tariff: Tariff, offer: Offer, day: Int) -> Bool {
  includes(offer.dates, day) and is_in_earning_stay(tariff, offer, day)
}

pub spec fn helps_earn_any(tariff: Tariff, day: Int) -> Bool {
  opaque
  any offer in tariff.offers { helps_earn(tariff, offer, day) }
}
