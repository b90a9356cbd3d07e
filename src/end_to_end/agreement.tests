// Compares the command's whole output with the slow model, on the examples and on random tariffs.
import server/scenarios
import ../against_model { expect_agreement }
import ../random_tariffs { draw_banded_tariff, draw_step, draw_tariff, with_crowded_offers }
import ../samples { banded_mara, mara, with_step }
import ../tariff { Tariff }
import ./command { output_for }

fn expect_model_agrees(lodge: Tariff, options: Str, examples: Size) {
  output = output_for(lodge, options)
  unrounded = if lodge.channel.round_to is none {
    output
  } else {
    output_for(with_step(lodge, none))
  }

  expect_agreement(lodge, examples, unrounded.csv, output.csv, output.stdout)
}

test "the example agrees with the slow model, whatever --examples asks for" with scenarios {
  (options, examples) = each(("", 3), ("--examples 0", 0), ("-n 1", 1), ("--examples 99", 99))
  expect_model_agrees(mara(), options, examples)
}

test "any tariff's plans and report agree with the slow model" (seed: u64) with scenarios {
  expect_model_agrees(draw_tariff(seed), "--examples 99", 99)
}

test "the example with age bands agrees with the slow model" with scenarios {
  expect_model_agrees(banded_mara(), "--examples 99", 99)
}

test "any tariff with age bands agrees with the slow model" (seed: u64) with scenarios {
  expect_model_agrees(draw_banded_tariff(seed), "--examples 99", 99)
}

test "both examples agree with the slow model when they're rounded" with scenarios {
  expect_model_agrees(with_step(each(mara(), banded_mara()), 20), "--examples 99", 99)
}

test "any tariff with a step agrees with the slow model" (seed: u64) with scenarios {
  expect_model_agrees(with_step(draw_tariff(seed), draw_step(seed)), "--examples 99", 99)
}

test "any tariff with age bands and a step agrees with the slow model" (seed: u64) with scenarios {
  expect_model_agrees(with_step(draw_banded_tariff(seed), draw_step(seed)), "--examples 99", 99)
}

test "any tariff with crowded offers agrees with the slow model" (seed: u64) with scenarios {
  lodge = each(draw_tariff(seed), draw_banded_tariff(seed))
  expect_model_agrees(with_crowded_offers(lodge, seed), "--examples 99", 99)
}
