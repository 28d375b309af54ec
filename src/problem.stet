// The reasons why a trip can't be settled.

// The office's own number for a lot.
pub type LotId = distinct Int

// The office's own number for a kind of expense, such as fuel or food.
pub type Category = distinct Int

// The office's own number for a crew member.
pub type MemberId = distinct Int

// The office's own number for a species of fish.
pub type Species = distinct Int

// A mistake in the figures. Where a case holds a number, it says which entry is at fault. C offices
// rely on each case's `kind`, which is its position in this list. So add a new case at the end, and
// never move or remove one.
pub type Problem =
  | duplicate_lot(LotId)
  | negative_price(LotId)
  | negative_weight(LotId)
  | unknown_lot(LotId)
  | duplicate_category(Category)
  | unassigned_category(Category)
  | negative_expense(Category)
  | duplicate_member(MemberId)
  | negative_shares(MemberId)
  | negative_minimum(MemberId)
  | bad_stints(MemberId)
  | nobody_aboard(LotId)
  | bad_percent
  | negative_threshold
  | negative_loss
  | too_large
  | unknown_side(Category)
  | negative_entry(Species)
  | backward_span(LotId)
  | nothing_logged(LotId)
  | negative_charges(MemberId)

pub Problem is Shown {
  fn text(self) -> Text {
    match self {
      :duplicate_lot(lot) => "lot {lot} is listed twice"
      :negative_price(lot) => "lot {lot} has a negative price"
      :negative_weight(lot) => "lot {lot} has a negative weight, before or after its corrections"
      :unknown_lot(lot) => "a correction names lot {lot}, which wasn't sold"
      :duplicate_category(category) => "the agreement lists category {category} twice"
      :unassigned_category(category) => "the agreement doesn't say who pays category {category}"
      :negative_expense(category) => "an expense in category {category} is negative"
      :duplicate_member(member) => "crew member {member} is listed twice"
      :negative_shares(member) => "crew member {member} has a negative number of shares"
      :negative_minimum(member) => "crew member {member} has a negative guaranteed minimum"
      :bad_stints(member) => "crew member {member} has days aboard that overlap or run backward"
      :nobody_aboard(lot) => "nobody with a share was aboard when lot {lot} was caught"
      :bad_percent => "a percentage in the agreement isn't between 0 and 100"
      :negative_threshold => "the threshold for the skipper's bonus is negative"
      :negative_loss => "a carried loss is negative"
      :too_large => "a weight or a total is too large to count"
      :unknown_side(category) => "the agreement gives category {category} an unknown side"
      :negative_entry(species) => "the logbook has a negative entry for species {species}"
      :backward_span(lot) => "lot {lot} has a span of days that runs backward"
      :nothing_logged(lot) => "the logbook has nothing of lot {lot}'s species in its span of days"
      :negative_charges(member) => "crew member {member} has negative personal charges"
    }
  }
}
