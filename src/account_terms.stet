// What a plan says about the health account that the employer pairs with it.
import ./money { Money }

// A yearly deposit arrives on January 1, and a monthly one on the 1st of each month.
pub type Deposit = yearly(Money) | monthly(Money)

// How much of the balance is kept at the end of a year.
pub type CarryOver = nothing | all | up_to(Money)

// The terms for a family of some size. `only_for` is none if the account pays for any care.
pub data AccountTerms { deposit: Deposit, only_for: List<Text>?, carry_over: CarryOver }
