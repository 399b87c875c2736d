// Judges one plan: how much sand it leaves on the fields, and whether anything rules it out.
import ./excess { Excess, are_worst, extra_after, is_worst, sand_on, slabs_on }
import ./site { Field, Place, Site }
import ./trial { Trial }

// A plan buries a field if it adds a slab for every five cells, which is 5 cm on average.
const cells_per_burying_slab = 5

// A plan's objections are given in this order, and within each kind in the site file's.
pub type Objection =
  | buries_place(Place)
  | buries_field(Field, Excess)
  | fences_place(Place)
  | needs_more_brush

// What the claims mean. These are written from the rules in NOTES.md, apart from the code below.
pub spec fn slabs_on_fields(site: Site, trial: Trial) -> Int {
  site.fields.sum(field => slabs_on(field, trial.sand.heights))
}

spec fn spares_place(place: Place, trial: Trial) -> Bool {
  every cell in place.cells {
    trial.peaks.get(cell) is some(peak)
      and trial.land.first_heights.get(cell) is some(first)
      and peak < first + place.buried_at
  }
}

spec fn keeps_clear_of(place: Place, trial: Trial) -> Bool {
  every cell in place.cells { trial.land.fences.get(cell) == false }
}

spec fn spares_field(field: Field, trial: Trial, unfenced: Trial) -> Bool {
  every season in 0..=trial.seasons_run {
    25 * extra_after(season, field, trial.history, unfenced.history) < 5 * field.cells.size
  }
}

pub spec fn is_allowed(site: Site, trial: Trial, unfenced: Trial) -> Bool {
  trial.land.fences.count(has_fence => has_fence) <= site.brush
    and (every place in site.places { spares_place(place, trial) and keeps_clear_of(place, trial) })
    and (every field in site.fields { spares_field(field, trial, unfenced) })
}

pub spec fn is_founded(objection: Objection, site: Site, trial: Trial, unfenced: Trial) -> Bool {
  match objection {
    :buries_place(place) => site.places.has(place) and not spares_place(place, trial)
    :buries_field(field, worst) => site.fields.has(field)
      and not spares_field(field, trial, unfenced)
      and is_worst(worst, field, trial.history, unfenced.history)
    :fences_place(place) => site.places.has(place) and not keeps_clear_of(place, trial)
    :needs_more_brush => trial.land.fences.count(has_fence => has_fence) > site.brush
  }
}

pub fn sand_on_fields(site: Site, trial: Trial) -> Int {
  claim result == slabs_on_fields(site, trial)

  var total = 0
  for field in site.fields { total += sand_on(field, trial) }
  total
}

pub fn is_buried(place: Place, trial: Trial) -> Bool {
  claim result == not spares_place(place, trial)

  place.cells.any(cell => trial.peaks[cell] - trial.land.first_heights[cell] >= place.buried_at)
}

fn is_fenced_over(place: Place, trial: Trial) -> Bool {
  claim result == not keeps_clear_of(place, trial)

  place.cells.any(cell => trial.land.fences[cell])
}

fn is_sacrificed(field: Field, worst: Excess) -> Bool {
  worst.slabs * cells_per_burying_slab >= field.cells.size
}

// `worst` has each field's worst excess under this plan.
pub fn objections(site: Site, trial: Trial, unfenced: Trial, worst: [Excess]) -> List<Objection> {
  proved require are_worst(worst, site.fields, trial.history, unfenced.history)
  claim result.is_empty() == is_allowed(site, trial, unfenced)

  // Every reason that's given is true, and no true one is left out.
  claim every objection: Objection {
    result.has(objection) == is_founded(objection, site, trial, unfenced)
  }

  var found = List<Objection>()
  for at, place in site.places {
    invariant every done in site.places[..at] {
      spares_place(done, trial) or found.has(:buries_place(done))
    }

    invariant every objection in found { is_founded(objection, site, trial, unfenced) }

    if is_buried(place, trial) { found.push(:buries_place(place)) }
  }

  for at, field in site.fields {
    invariant every done in site.places {
      spares_place(done, trial) or found.has(:buries_place(done))
    }

    invariant every done in 0..at {
      spares_field(site.fields[done], trial, unfenced)
        or found.has(:buries_field(site.fields[done], worst[done]))
    }

    invariant every objection in found { is_founded(objection, site, trial, unfenced) }

    if is_sacrificed(field, worst[at]) { found.push(:buries_field(field, worst[at])) }
  }

  for at, place in site.places {
    invariant every done in site.places {
      spares_place(done, trial) or found.has(:buries_place(done))
    }

    invariant every done, field in site.fields {
      spares_field(field, trial, unfenced) or found.has(:buries_field(field, worst[done]))
    }

    invariant every done in site.places[..at] {
      keeps_clear_of(done, trial) or found.has(:fences_place(done))
    }

    invariant every objection in found { is_founded(objection, site, trial, unfenced) }

    if is_fenced_over(place, trial) { found.push(:fences_place(place)) }
  }

  if trial.land.brush() > site.brush { found.push(:needs_more_brush) }
  found
}
