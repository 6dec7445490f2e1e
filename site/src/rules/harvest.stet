// What a parcel pays when it leaves play.
//
// Each farmer is paid for all of their sheaves sooner or later, so at one fixed price every game
// would be drawn. Two rules make it matter who cuts and when: the farmer who completed the cut is
// paid double, and the price falls with each sale.
import ./grid { Wedge }
import ./parcel { Parcel }

// A long game has some twenty sales, and its last ones should still be worth playing for.
pub const opening_price = 20

pub type Price = Int where 1 <= it <= opening_price

pub table Farmer | label: Str {
  poppy          | "Poppy"
  cornflower     | "Cornflower"
}

pub data Sheaf { wedge: Wedge, owner: Farmer }

// Nobody cut the last parcel, which is harvested when the game ends.
pub data Harvest { land: Parcel, sheaves: List<Sheaf>, price: Price, cutter: Farmer? }

pub fn Farmer.rival(self) -> Farmer {
  claim result != self

  if self == :poppy { :cornflower } else { :poppy }
}

pub fn sheaves_in(land: Parcel, sown: [Sheaf]) -> List<Sheaf> {
  claim every sheaf: Sheaf {
    result.has(sheaf) == (sown.has(sheaf) and land.has(sheaf.wedge))
  }

  claim every farmer: Farmer {
    result.count(it => it.owner == farmer)
      == sown.count(it => it.owner == farmer and land.has(it.wedge))
  }

  sown.filter(sheaf => land.has(sheaf.wedge))
}

pub fn count_owned(sheaves: [Sheaf], farmer: Farmer) -> Int {
  sheaves.count(sheaf => sheaf.owner == farmer)
}

// A farmer is owed the price for each of their own sheaves, and twice that if they made the cut.
pub spec fn owed(farmer: Farmer, harvest: Harvest) -> Int {
  own = harvest.sheaves.count(sheaf => sheaf.owner == farmer)
  if harvest.cutter == farmer { 2 * own * harvest.price } else { own * harvest.price }
}

// The coins that one of this farmer's sheaves fetches.
pub fn Harvest.rate(self, farmer: Farmer) -> Int {
  claim result * @sheaves.count(sheaf => sheaf.owner == farmer) == owed(farmer, self)

  if @cutter == farmer { 2 * @price } else { @price }
}

pub fn Harvest.pay(self, farmer: Farmer) -> Int {
  spec own = @sheaves.count(sheaf => sheaf.owner == farmer)
  claim result == owed(farmer, self)

  // No sheaf goes unpaid, and nobody is paid for a rival's.
  claim result >= own and (own > 0 or result == 0)

  count_owned(@sheaves, farmer) * @rate(farmer)
}

// Bare land sends nothing to market, so it leaves the price alone.
pub fn Harvest.next_price(self) -> Price {
  if @sheaves.is_empty() { @price } else { max(@price - 1, 1) }
}
