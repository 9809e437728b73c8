// A treat's picture, in the color of its kind.
import icons { Icon }
import ../../share/goods { Details, Kind }

pub view TreatIcon(kind: Kind) {
  <span class="treat-icon kind-{kind.name}"><Icon name={drawing(kind)}/></span>
}

pub view TreatLink(id: Str, details: Details) {
  <a class="treat-link" href="/cupboard/{id}"><TreatIcon kind={details.kind}/>{details.name}</a>
}

// An item of a list that has the class `amounts`.
pub view TreatAmount(details: Details, quantity: Int) {
  <li>
    <TreatIcon kind={details.kind}/>
    <span>"{details.name}: " <strong>{details.unit.amount(quantity)}</strong></span>
  </li>
}

table drawing(kind: Kind) -> icons.Drawing {
  :chocolate => icons.grid_3x3
  :coffee    => icons.coffee
  :tea       => icons.leaf
  :sweets    => icons.candy
  :biscuits  => icons.cookie
  :savory    => icons.popcorn
  :fruit     => icons.cherry
  :drinks    => icons.cup_soda
  :other     => icons.gift
}
