// Why a one-way replacement is never used backward. This module has only claims.
import ./catalog { Catalog, Replacement, View }
import ./machine { Machine }
import ./names { Number }
import ./offers

spec fn links_from(parts: Catalog, older: Number) -> [Replacement] {
  parts.items.get(older)?.replacements else []
}

// No detour leads back to this part from one that replaces it one way.
pub spec fn has_no_way_back(parts: Catalog, older: Number) -> Bool {
  every link in links_from(parts, older) {
    not (link.is_one_way and parts.leads_to(link.by, older))
  }
}

pub spec fn is_kept_by(parts: Catalog) -> Bool {
  every older: Number { has_no_way_back(parts, older) }
}

// **Never backward.** While a unit's record has a one-way replacement of `older`, or any later
// part, `older` isn't on offer for it, whatever the upgrades are. If another part has since been
// listed there, that holds as long as the fitted one may take the place of `older` on this machine.
// It doesn't hold while the fitting is hidden, having left with a part that it was made inside.
pub proof fn old_part_is_not_offered(
  view: View,
  installed: Machine,
  path: Text,
  listed: Number,
  older: Number,
  link: Replacement,
) {
  require is_kept_by(view.catalog), links_from(view.catalog, older).has(link), link.is_one_way
  require not installed.hides(view.catalog, path)
  require installed.record_at(path) is some(fitted)
    and view.catalog.leads_to(link.by, fitted.number)
    and (fitted.listed == listed
      or (view.build == installed.build and offers.is_option(view, older, fitted.number)))
  claim not offers.options(view, installed.shows(view.catalog, path, listed)).has(older)
}

// After new links, it's enough to check a group that they start in and that nothing leads out of.
pub proof fn checking_is_enough(before: Catalog, after: Catalog, checked: SpecSet<Number>) {
  require is_kept_by(before), after.is_closed(checked)
  require every older: Number {
    if checked.has(older) {
      has_no_way_back(after, older)
    } else {
      links_from(after, older) == links_from(before, older)
    }
  }

  claim is_kept_by(after)

  prove every group: SpecSet<Number> {
    if before.is_closed(group) { after.is_closed(group.union(checked)) }
  }
}
