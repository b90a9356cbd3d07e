// Compares the prices of tariffs that differ only in their offers.
import random
import ./model
import ./random_tariffs { draw_banded_tariff, draw_step, draw_tariff, with_crowded_offers }
import ./samples { csv_for }
import ./tariff { Tariff }

fn each_crowded_tariff(seed: u64) -> Tariff {
  var tariff = with_crowded_offers(each(draw_tariff(seed), draw_banded_tariff(seed)), seed)
  if seed % 4 == 3 { tariff.channel.round_to = draw_step(seed) }
  tariff
}

test "a night that helps no stay earn an offer is priced as with no offers" (seed: u64) {
  tariff = each_crowded_tariff(seed)
  helping = model.with_helping_nights_only(tariff).offers.flat_map(offer => offer.dates)
  days =
    model.open_days(tariff, tariff.rooms[0]).filter(day => not model.has_date(helping, day.date))
  sheet = model.read_sheet(tariff, csv_for(tariff))
  plain = model.read_sheet(tariff, csv_for(Tariff { ..tariff, offers: [] }))
  for room in tariff.rooms {
    for plan in tariff.channel.plans {
      expect model.daily_rows(sheet, room, plan, days).map(row => row.prices)
        == model.daily_rows(plain, room, plan, days).map(row => row.prices)
    }
  }
}

test "cutting an offer down to the nights that help to earn it changes no price" (seed: u64) {
  tariff = each_crowded_tariff(seed)
  expect csv_for(model.with_helping_nights_only(tariff)) == csv_for(tariff)
}

test "no price depends on the order of the offers" (seed: u64) {
  tariff = each_crowded_tariff(seed)
  var shuffled = tariff.offers, rng = random.new(seed)
  rng.shuffle(edit shuffled)

  sheet = csv_for(tariff)
  expect csv_for(Tariff { ..tariff, offers: tariff.offers.reversed() }) == sheet
  expect csv_for(Tariff { ..tariff, offers: shuffled }) == sheet
}
