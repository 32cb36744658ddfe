// Prize money, in the club's own currency.

pub type Money = Decimal(2)
pub type Prize = Money where 0 <= it <= 1_000_000

// Joint winners get the same, and the pennies that can't be shared stay with the club.
pub fn share(purse: Prize, winners: Size) -> Money {
  require winners >= 1
  claim 0 <= purse.units - result.units * winners < winners

  purse.div(winners, :down)
}

expect share(10, 1) == 10 and share(10, 3) == 3.33 and share(0.01, 2) == 0
