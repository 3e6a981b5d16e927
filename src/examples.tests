// The files in examples/, and the helpers that the owner's cases in cases/ share.
import json
import ./bank { Bank, Terms }
import ./limits { Range }
import ./money { Amount }
import ./report { Report }
import ./saving { SavingPlan }
import ./suitability { Application, assess }
import ./wording { Reason }

pub const bank_json: [u8] = embed "../examples/bank.json"
pub const application_json: [u8] = embed "../examples/application.json"
const switch_json: [u8] = embed "../examples/switch.json"

pub fn example_terms() -> Terms { json.decode_strict<Terms>(bank_json) }

pub fn example_application() -> Application { json.decode_strict<Application>(application_json) }

pub fn example_switch() -> Application { json.decode_strict<Application>(switch_json) }

// The example bank, in which a market crash also stops her saving for six months.
pub const stopping_terms = with_saving_stopped(example_terms())

fn with_saving_stopped(take terms: Terms) -> Terms {
  terms.scenarios[0].months_without_saving = 6
  terms
}

// The example application, with her income and her plans.
pub fn earner(income: Amount?, plans: [SavingPlan]) -> Application {
  var application = example_application()
  application.customer.questionnaire.monthly_income = income
  application.customer.saving_plans = plans
  application
}

// It's the example bank's report, unless other terms are given.
pub fn report_on(application: Application, terms: Terms? = none) -> Report {
  Report.new(assess(Bank.new(terms else example_terms()), application))
}

pub fn codes(reasons: [Reason]) -> List<Text> { reasons.map(reason => reason.code) }

pub fn messages(reasons: [Reason]) -> List<Text> { reasons.map(reason => reason.message) }

// The range starts at the minimum for the example's purchase.
pub fn up_to(most: Amount) -> Range { Range { min: 500, max: most } }
