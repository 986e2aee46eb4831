// Which work areas a form offers.
import ../../src/areas { ListedArea }

// A retired area isn't offered. If it's `chosen_id`, it stays, so that saving says why it's
// refused.
pub fn offered_areas(all_areas: [ListedArea], chosen_id: Str? = none) -> List<ListedArea> {
  all_areas.filter(area => not area.is_retired or area.id == chosen_id)
}
