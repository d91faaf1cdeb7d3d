// Works out which screens the rules expect after a step, and whether one has come.
import ./grid { Grid }
import ./judge
import ./policy
import ./stations { Lead, Station }
import ./steps { Step }

// Returns the `leads` lines that apply when this step is sent to the screen `shown`.
pub fn applying(station: Station, shown: Grid, step: Step) -> List<Lead> {
  claim (result.size > 0) == policy.starts_wait(station, shown, step)
  claim every lead in result {
    any screen in station.screens {
      screen.leads.has(lead) and policy.applies(screen, lead, shown, step)
    }
  }

  claim every screen in station.screens {
    every lead in screen.leads {
      not policy.applies(screen, lead, shown, step) or result.has(lead)
    }
  }

  var found = List<Lead>()
  for screen in station.screens {
    if screen.matches(shown) and judge.command_of(screen, shown, step) is some(key) {
      found += screen.leads.filter(lead => lead.keys.has(key))
    }
  }

  found
}

// Whether `after` is where the step leads from `before`. A named screen may have matched all along,
// under a question that has yet to be erased, so some description has to have come or gone too.
pub fn have_arrived(station: Station, before: Grid, step: Step, after: Grid) -> Bool {
  claim result == policy.ends_wait(station, before, step, after)

  station.screens.any(screen => screen.matches(before) != screen.matches(after))
    and applying(station, before, step).all(lead => {
      station.screens.any(screen => lead.screens.has(screen.name) and screen.matches(after))
    })
}

// Returns the screens that are expected after the step, in words.
pub fn expected(station: Station, shown: Grid, step: Step) -> Text {
  Set.of(applying(station, shown, step).map(lead => lead.screens.join(" or ")))
    .keys()
    .join(", and ")
}
