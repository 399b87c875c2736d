// Works out the numbers in the report's tables. Sand is in slabs, added up over the weathers.
//
// Throughout, `plan` is a plan's position in the site file, or none for the land with no fences.
import ./burial
import ./excess
import ./ranking { Ranking }
import ./site { Field, unfenced_name }
import ./study { Study }
import ./verdict

// What the ranking says of a plan, or of no fences. Only a plan that's allowed has a rank.
pub data Standing { name: Text, plan: Size?, rank: Size?, brush: Size, in_all: Int, kept_off: Int }

pub data Budget { at_first: Int, blown_in: Int, blown_out: Int, at_end: Int }

// The plans are in the ranking's order, and no fences is last.
pub fn standings(study: Study, ranking: Ranking) -> List<Standing> {
  var listed = List<Standing>()
  for at, entry in ranking.entries {
    listed.push(Standing {
      name: study.site.plans[entry.plan].name,
      plan: entry.plan,
      rank: if entry.objections.is_empty() { at + 1 } else { none },
      brush: entry.brush,
      in_all: entry.sand_on_fields,
      kept_off: ranking.unfenced_sand - entry.sand_on_fields,
    })
  }

  listed.push(Standing {
    name: unfenced_name,
    plan: none,
    rank: none,
    brush: 0,
    in_all: ranking.unfenced_sand,
    kept_off: 0,
  })

  listed
}

pub fn sand_on_field(study: Study, plan: Size?, field: Field) -> Int {
  study.weathers.sum(weather => excess.sand_on(field, weather.trial(plan)))
}

// This is one weather's sand, and not a sum.
pub fn least_kept_off(study: Study, plan: Size?) -> Int {
  study.weathers.map(weather => verdict.kept_off(study.site, weather, plan)).min()
    else panic("there's a weather")
}

pub fn weathers_with_burial(study: Study, plan: Size?) -> Size {
  require if plan is some(at) { at < study.site.plans.size }

  study.weathers.count(weather => burial.is_any_buried(study.site, weather, plan))
}

pub fn budget(study: Study, plan: Size?) -> Budget {
  var sums = Budget { at_first: 0, blown_in: 0, blown_out: 0, at_end: 0 }
  for weather in study.weathers {
    sand = weather.trial(plan).sand
    sums.at_first += sand.first_total
    sums.blown_in += sand.blown_in
    sums.blown_out += sand.blown_out
    sums.at_end += sand.heights.sum()
  }

  sums
}
