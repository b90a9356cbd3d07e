// What the tariff states, and how the channel bills, for claims to judge the program by. Amounts
// are in cents, dates are day numbers, and nothing here runs. It must not call the code that it
// judges, or one slip would change both. Each part builds on those before it.
part stated/dates
part stated/stays
part stated/lodge
part stated/channel
part stated/floors
part stated/fairness
part stated/rounding
part stated/verdicts
part stated/warnings

import ./banded { BandedPrices }
import ./channel { Prices, Scheme }
import ./flat { Counting, FlatPrices }
import ./money { Amount, Money }
import ./parties { Party }
import ./rate_plan { RatePlan }
import ./rows { Row }
import ./tariff {
  AgeBand, ChildAge, ChildBand, Dates, FeeBand, Guests, Offer, ParkFees, Plan, Rate, Room, Season,
  Step, Tariff, adult_age,
}
