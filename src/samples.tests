// Short ways to build the inputs that several modules' tests need.
import time { Date }
import ./catalog { Asset, Product }
import ./money { Percent }

pub fn date(text: Str) -> Date { Date.read(text) else panic("a test's dates are valid") }

pub fn asset(class: Str, issuer: Str, locked_until: Date? = none) -> Product {
  Product { contents: :asset(Asset { class, issuer }), locked_until }
}

pub fn fund(parts: [(Text, Percent)], locked_until: Date? = none) -> Product {
  Product { contents: :fund(Map.of_pairs(parts)), locked_until }
}
