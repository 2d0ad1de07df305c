// Revises an approved car repair estimate as hidden damage appears. Check the shop's Listing as
// Tables, open a Repair with the approved Estimate, and revise it for each Change.
pub module

import ./src/bill
import ./src/coverage
import ./src/labor
import ./src/parts
import ./src/plan
import ./src/pricing
import ./src/repair
import ./src/tables
import ./src/units

pub type Repair = repair.Repair

// What the shop supplies.
pub type Listing = tables.Listing
pub type Operation = tables.Operation
pub type Trade = tables.Trade
pub type Overlap = tables.Overlap
pub type Tables = tables.Tables
pub type Rates = pricing.Rates
pub type Policy = coverage.Policy
pub type Estimate = repair.Estimate
pub type ApprovedOperation = repair.ApprovedOperation
pub type Part = parts.Part
pub type Change = repair.Change
pub type AgreedOperation = plan.AgreedOperation
pub type AllowedPart = parts.AllowedPart

// What it gets back.
pub type Supplement = repair.Supplement
pub type Difference = bill.Difference
pub type Action = bill.Action
pub type Bill = bill.Bill
pub type Line = bill.Line
pub type Kind = bill.Kind
pub type Reduction = labor.Reduction
pub type Reason = labor.Reason
pub type Standing = repair.Standing
pub type Split = coverage.Split
pub type TotalLoss = coverage.TotalLoss

// Why it may be refused.
pub type TablesError = tables.TablesError
pub type PlanError = plan.PlanError
pub type PartsError = parts.PartsError
pub type WrongTotal = repair.WrongTotal
pub type TooLarge = units.TooLarge

pub type Money = units.Money
pub type Amount = units.Amount
pub type Hours = units.Hours
pub type HoursChange = units.HoursChange
pub type Percent = units.Percent
