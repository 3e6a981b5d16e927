// Judges whether a purchase suits a customer. This is all that other projects can import.
//
//     bank = Bank.new(terms)
//     assessment = suitability.assess(bank, application)
pub module

import ./src/bank as banks
import ./src/catalog
import ./src/goals
import ./src/holdings
import ./src/limits
import ./src/mismatch
import ./src/money
import ./src/portfolio
import ./src/questionnaire
import ./src/report
import ./src/review
import ./src/rows
import ./src/sale
import ./src/saving
import ./src/suitability
import ./src/wording

pub type MonthCount = banks.MonthCount

// Fails if a product is unknown, if she has too little to sell, or if her money, her goals or her
// payments add up to too much.
pub fn assess(bank: Bank, application: Application) -> Assessment
    fails GoalsTooLarge | PortfolioError | SavingTooLarge {
  // So the rules in src/proved.stet hold of this too.
  claim same as suitability.assess

  suitability.assess(bank, application)
}

pub type Money = money.Money
pub type Amount = money.Amount
pub type Percent = money.Percent

// What the bank gives.
pub type Bank = banks.Bank
pub type Terms = banks.Terms
pub type Product = catalog.Product
pub type Contents = catalog.Contents
pub type Asset = catalog.Asset
pub type Criteria = banks.Criteria
pub type ClassCriteria = banks.ClassCriteria
pub type Profiles = banks.Profiles
pub type Profile = banks.Profile
pub type Scenario = banks.Scenario

// What the customer gives.
pub type Application = suitability.Application
pub type Customer = review.Customer
pub type Holding = holdings.Holding
pub type Sale = sale.Sale
pub type Goal = goals.Goal
pub type SavingPlan = saving.SavingPlan
pub type Questionnaire = questionnaire.Questionnaire
pub type Willingness = questionnaire.Willingness
pub type Attitude = banks.Attitude
pub type Objective = banks.Objective
pub type Experience = questionnaire.Experience
pub type Knowledge = banks.Knowledge

// What she's told.
pub type Assessment = suitability.Assessment
pub type Verdict = review.Verdict
pub type Mismatch = mismatch.Mismatch
pub type Measurement = limits.Measurement
pub type Check = limits.Check
pub type Question = questionnaire.Question
pub type Topic = questionnaire.Topic
pub type Range = limits.Range
pub type Exposures = suitability.Exposures
pub type Row = rows.Row
pub type Report = report.Report
pub type Reason = wording.Reason

// Why input is refused.
pub type TermsError = banks.TermsError
pub type CatalogError = catalog.CatalogError
pub type PortfolioError = portfolio.PortfolioError
pub type GoalsTooLarge = goals.GoalsTooLarge
pub type SavingTooLarge = saving.SavingTooLarge
