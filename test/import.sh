#!/bin/sh
# Adds the library to a new project, as README.md says, and calls it from there.
set -eu
library=$(cd "$(dirname "$0")/.." && pwd)

stet new caller tool empty > /dev/null
cd caller
stet add "$library" bank/suitability
cp "$library"/examples/*.json src/

cat > src/main.stet <<'END'
import json
import bank/suitability { Application, Bank, Report, Terms, assess }

const terms_json: [u8] = embed "bank.json"
const application_json: [u8] = embed "application.json"

fn main() {
  bank = Bank.new(json.decode_strict<Terms>(terms_json))
  var application = json.decode_strict<Application>(application_json)
  Console.print(Report.new(assess(bank, application)).to_json().trim())

  application.purchase.product = "typo"
  _ = assess(bank, application) catch suitability.PortfolioError(e) { return Console.print("{e}") }
}
END

{
  "$PROGRAM" src/bank.json src/application.json --json || [ $? = 1 ]
  echo "typo isn't among the bank's products"
} > expected
stet run src/main.stet > printed
diff expected printed
