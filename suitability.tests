import json

const terms_json: [u8] = embed "examples/bank.json"
const application_json: [u8] = embed "examples/application.json"

test "a caller can read the examples, assess them and name what's refused" {
  bank = Bank.new(json.decode_strict<Terms>(terms_json))
  var application = json.decode_strict<Application>(application_json)
  expect assess(bank, application).passing == Range { min: 500, max: 12_931.03 }

  application.purchase.product = "typo"
  expect assess(bank, application) fails PortfolioError.unknown_product("typo")
}
