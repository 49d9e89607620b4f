// Runs pairs of Markov chains on coupled randomness until they meet. That removes start-up bias
// from their averages, and shows how much warm-up an ordinary chain needs.

pub module

import ./estimates/batch
import ./estimates/estimate
import ./estimates/pair
import ./estimates/plan
import ./estimates/warm_up
import ./precision/pilot
import ./precision/precision
import ./sampler/chains
import ./sampler/model
import ./sampler/proposal
import ./tuning/budget
import ./tuning/tuning

pub type Count = model.Count

pub type Chains = chains.Chains
pub type Model = model.Model
pub type ModelError = model.ModelError
pub type Proposal = proposal.Proposal
pub type ProposalError = proposal.ProposalError
pub type Settings = plan.Settings
pub type Pair = pair.Pair
pub type Outcome = pair.Outcome
pub type Batch = batch.Batch
pub type Means = batch.Means
pub type Estimate = estimate.Estimate
pub type StepLimitTooLow = plan.StepLimitTooLow
pub type WarmUpError = warm_up.WarmUpError
pub type MergeError = batch.MergeError
pub type Tuning = tuning.Tuning
pub type OutOfBudget = budget.OutOfBudget
pub type Shortfall = budget.Shortfall
pub type Precision = precision.Precision
pub type WrongNumberOfFigures = pilot.WrongNumberOfFigures
