// Works out what a run or a sale still needs.
import ./rights { Contract, Market, Program, terms }
import ./spans { Span, without }

// Where and when some programs are wanted, and by whom.
pub data Request { markets: List<Market>, period: Span, buyer: Text? }

// The buyer's own exclusives are no obstacle.
fn Request.sold_to_others(self, exclusives: [Contract]) -> List<Contract> {
  exclusives.filter(sold => @buyer != sold.party)
}

// Returns the days of the period on which the program is cleared in all of the markets.
pub fn Request.cleared(self, program: Program) -> List<Span> {
  exclusives = @sold_to_others(program.exclusives)
    + program.ingredients.flat_map(ingredient => @sold_to_others(ingredient.exclusives))
  closed = @markets.flat_map(market => {
    program.ingredients.flat_map(ingredient => ingredient.value.unlicensed(market))
      + terms(exclusives, market)
  })

  without([@period], closed)
}
