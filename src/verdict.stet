// Judges one plan: how much sand it leaves on the fields, and whether anything rules it out.
import ./site { Field, Place, Site }
import ./trial { Trial }

// A plan buries a field if it adds a slab for every five cells, which is 5 cm on average.
const cells_per_burying_slab = 5

pub type Objection = buries_place(Place) | buries_field(Field) | needs_more_brush

// What the claims mean. These are written from the rules in NOTES.md, apart from the code below.
// A field or a place that isn't all on the map is never spared, so the 0 here can't allow a plan.
spec fn slabs_on(field: Field, trial: Trial) -> Int {
  field.cells.sum(cell => trial.sand.heights.get(cell) else 0)
}

pub spec fn slabs_on_fields(site: Site, trial: Trial) -> Int {
  site.fields.sum(field => slabs_on(field, trial))
}

spec fn spares_place(place: Place, trial: Trial) -> Bool {
  every cell in place.cells {
    trial.peaks.get(cell) is some(peak)
      and trial.land.first_heights.get(cell) is some(first)
      and peak < first + place.buried_at
  }
}

spec fn slabs_after(season: Int, field: Field, trial: Trial) -> Int {
  heights = trial.history.get(season) else []
  field.cells.sum(cell => heights.get(cell) else 0)
}

spec fn spares_field(field: Field, trial: Trial, unfenced: Trial) -> Bool {
  every season in 1..=trial.seasons_run {
    25 * (slabs_after(season, field, trial) - slabs_after(season, field, unfenced))
      < 5 * field.cells.size
  }
}

pub spec fn is_allowed(site: Site, trial: Trial, unfenced: Trial) -> Bool {
  trial.land.fences.count(has_fence => has_fence) <= site.brush
    and (every place in site.places { spares_place(place, trial) })
    and (every field in site.fields { spares_field(field, trial, unfenced) })
}

pub spec fn is_founded(objection: Objection, site: Site, trial: Trial, unfenced: Trial) -> Bool {
  match objection {
    :buries_place(place) => site.places.has(place) and not spares_place(place, trial)
    :buries_field(field) => site.fields.has(field) and not spares_field(field, trial, unfenced)
    :needs_more_brush => trial.land.fences.count(has_fence => has_fence) > site.brush
  }
}

pub fn sand_on(field: Field, trial: Trial) -> Int {
  claim result == slabs_on(field, trial)
  claim every cell in field.cells { cell < trial.sand.heights.size }

  var total = 0
  for cell in field.cells { total += trial.sand.heights[cell] }
  total
}

pub fn sand_on_fields(site: Site, trial: Trial) -> Int {
  claim result == slabs_on_fields(site, trial)

  var total = 0
  for field in site.fields { total += sand_on(field, trial) }
  total
}

pub fn is_buried(place: Place, trial: Trial) -> Bool {
  claim result == not spares_place(place, trial)

  place.cells.any(cell => trial.peaks[cell] - trial.land.first_heights[cell] >= place.buried_at)
}

fn is_sacrificed(field: Field, trial: Trial, unfenced: Trial) -> Bool {
  claim result == not spares_field(field, trial, unfenced)

  added = sand_on(field, trial) - sand_on(field, unfenced)
  added * cells_per_burying_slab >= field.cells.size
}

pub fn objections(site: Site, trial: Trial, unfenced: Trial) -> List<Objection> {
  claim result.is_empty() == is_allowed(site, trial, unfenced)

  // Every reason that's given is true, and no true one is left out.
  claim every objection: Objection {
    result.has(objection) == is_founded(objection, site, trial, unfenced)
  }

  var found = List<Objection>()
  for at, place in site.places {
    invariant every done in site.places[..at] {
      spares_place(done, trial) or found.has(:buries_place(done))
    }

    invariant every objection in found { is_founded(objection, site, trial, unfenced) }

    if is_buried(place, trial) { found.push(:buries_place(place)) }
  }

  for at, field in site.fields {
    invariant every done in site.places {
      spares_place(done, trial) or found.has(:buries_place(done))
    }

    invariant every done in site.fields[..at] {
      spares_field(done, trial, unfenced) or found.has(:buries_field(done))
    }

    invariant every objection in found { is_founded(objection, site, trial, unfenced) }

    if is_sacrificed(field, trial, unfenced) { found.push(:buries_field(field)) }
  }

  if trial.land.brush() > site.brush { found.push(:needs_more_brush) }
  found
}
