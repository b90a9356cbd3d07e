// The guests who share one room.
import ./tariff { ChildAge, Guests }

pub data Party { adults: Guests, children: List<ChildAge> = [] }
