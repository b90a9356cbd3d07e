// Tariffs and helpers that the tests share.
import time { Date }
import ./tariff { Tariff }

const mara_bytes: [u8] = embed "../examples/mara.json"

pub fn mara_json() -> Text { mara_bytes.utf8() else panic("the example is UTF-8") }

pub fn mara() -> Tariff { tariff.parse(mara_bytes) }

// The example, with a piece of its text replaced.
pub fn mara_with(before: Str, after: Str) -> Tariff {
  require mara_json().contains(before)

  tariff.parse(mara_json().replace(before, after))
}

pub fn date(text: Str) -> Date { Date.parse(text) else panic("a test has a bad date") }
