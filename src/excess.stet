// The sand on a field, and the most that a plan has added to it after any season.
import ./site { Field }
import ./trial { Trial }

// How many more slabs a field held than with no fences, after this many seasons.
pub data Excess { slabs: Int, season: Size }

// Every run starts with the same sand.
pub const at_first = Excess { slabs: 0, season: 0 }

// A site's fields are all on the map, so the 0 here never hides any sand.
pub spec fn slabs_on(field: Field, heights: [Size]) -> Int {
  field.cells.sum(cell => heights.get(cell) else 0)
}

// `fenced` and `unfenced` are the histories of two trials.
pub spec fn extra_after(
  season: Int,
  field: Field,
  fenced: [List<Size>],
  unfenced: [List<Size>],
) -> Int {
  slabs_on(field, fenced.get(season) else []) - slabs_on(field, unfenced.get(season) else [])
}

// Whether this is a real excess, the greatest of any season, and the earliest on a tie.
pub spec fn is_greatest(
  excess: Excess,
  field: Field,
  fenced: [List<Size>],
  unfenced: [List<Size>],
) -> Bool {
  excess.season < fenced.size
    and excess.slabs == extra_after(excess.season, field, fenced, unfenced)
    and (every season in 0..fenced.size {
      extra_after(season, field, fenced, unfenced) <= excess.slabs
    })
    and (every season in 0..excess.season {
      extra_after(season, field, fenced, unfenced) < excess.slabs
    })
}

pub spec fn are_greatest(
  excesses: [Excess],
  fields: [Field],
  fenced: [List<Size>],
  unfenced: [List<Size>],
) -> Bool {
  opaque
  excesses.size == fields.size
    and every at, field in fields { is_greatest(excesses[at], field, fenced, unfenced) }
}

pub fn sand_on(field: Field, trial: Trial) -> Int {
  claim result == slabs_on(field, trial.sand.heights)
  claim every cell in field.cells { cell < trial.sand.heights.size }

  var total = 0
  for cell in field.cells { total += trial.sand.heights[cell] }
  total
}

// Brings each field's greatest excess up to date, once both trials have run another season.
pub fn greatest_so_far(
  earlier: [Excess],
  fields: [Field],
  trial: Trial,
  unfenced: Trial,
) -> List<Excess> {
  proved require trial.seasons_run == unfenced.seasons_run
  proved require are_greatest(
    earlier,
    fields,
    trial.history[..trial.seasons_run],
    unfenced.history[..trial.seasons_run],
  )
  claim are_greatest(result, fields, trial.history, unfenced.history)

  List.filled_by(fields.size, at => {
    slabs = sand_on(fields[at], trial) - sand_on(fields[at], unfenced)
    if slabs > earlier[at].slabs {
      Excess { slabs, season: trial.seasons_run }
    } else {
      earlier[at]
    }
  })
}
