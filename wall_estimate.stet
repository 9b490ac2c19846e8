// Prices brick walls. This is the only module that another program can import, so it names every
// type that a job or a quote is made of.
pub module

import ./src/bond
import ./src/cavity
import ./src/estimate
import ./src/job
import ./src/labor
import ./src/masonry
import ./src/materials
import ./src/money
import ./src/problem
import ./src/rates
import ./src/report

// Prices a job, or refuses one that can't be built. Its claims are in src/estimate.stet.
pub fn quote(job: Job) -> Quote fails Problem { estimate.quote(job) }

// Lays a quote out for a person to read.
pub fn text(quote: Quote) -> Text { report.text(quote) }

// What the bricklayer enters.
pub type Job = job.Job
pub type Wall = job.Wall
pub type Opening = job.Opening
pub type Corner = job.Corner
pub type Masonry = masonry.Masonry
pub type Brick = masonry.Brick
pub type Joints = masonry.Joints
pub type Bond = bond.Bond
pub type Materials = materials.Materials
pub type BrickSupply = materials.BrickSupply
pub type MortarSupply = materials.MortarSupply
pub type Ingredient = materials.Ingredient
pub type Rates = rates.Rates
pub type HeightRate = rates.HeightRate
pub type Cavity = cavity.Cavity

// What he gets back.
pub type Quote = estimate.Quote
pub type WallSummary = estimate.WallSummary
pub type InnerLeaf = estimate.InnerLeaf
pub type Order = materials.Order
pub type CavityOrder = materials.CavityOrder
pub type BrickOrder = materials.BrickOrder
pub type IngredientOrder = materials.IngredientOrder
pub type Packs = materials.Packs
pub type Labor = labor.Labor
pub type LeafLabor = labor.LeafLabor
pub type Charge = labor.Charge
pub type HeightCharge = labor.HeightCharge
pub type Discount = labor.Discount
pub type Problem = problem.Problem
pub type OpeningFault = problem.OpeningFault

// The units that they're in.
pub type Millimeters = masonry.Millimeters
pub type SquareMeters = masonry.SquareMeters
pub type Liters = masonry.Liters
pub type Kilograms = materials.Kilograms
pub type Percent = materials.Percent
pub type Money = money.Money

// The same units, limited to what can be entered.
pub type Length = masonry.Length
pub type Distance = masonry.Distance
pub type Area = masonry.Area
pub type PackWeight = materials.PackWeight
pub type Waste = materials.Waste
pub type Positive = materials.Positive
pub type TieRate = cavity.TieRate
pub type DiscountRate = rates.DiscountRate
pub type Price = money.Price
