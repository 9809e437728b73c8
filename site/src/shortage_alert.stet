// The warning that a count has found less than has been promised.
import ../../src/cupboard { ListedTreat }

pub view ShortageAlert(treat: ListedTreat) {
  if treat.short_by > 0 {
    <p class="alert warning">
      "{treat.details.name} is {treat.details.unit.amount(treat.short_by)} short of what's been promised, so some orders may not be filled."
    </p>
  }
}
