// How soon a candidate needs her coordinator.
import time { Date }
import ./outcomes { PossibleOutcome, Supposition }
import ./outlook { Outlook, ToPass }
import ./periods
import ./position { Ahead }
import ./programme { Programme }

pub type Urgency =
  | no_route
  | no_route_if(List<Supposition>)  // She has none in this outcome, but can qualify in another.
  | needs_repeats
  | last_chance(date: Date, to_pass: ToPass)
  | qualified

// The most urgent has the lowest rank. Last chances on one day tie, whatever their exams.
pub fn Urgency.rank(self) -> (Int, Date) {
  match self {
    :no_route | :no_route_if(_) => (1, periods.for_good)
    :needs_repeats => (2, periods.for_good)
    :last_chance(date, _) => (3, date)
    :qualified => (4, periods.for_good)
  }
}

// While a result is awaited, this is the urgency of her worst outcome.
pub fn of(programme: Programme, ahead: Ahead) -> Urgency {
  // She has no route, or is qualified, only if that's so in every outcome.
  claim (result is :no_route) == every outlook in outlooks(ahead) { finds_no_route(outlook) }
  claim (result is :qualified)
    == every outlook in outlooks(ahead) { outlook.prospect is :qualified(_) }

  // No outcome without a route is passed over, and nor is one that needs repeats.
  claim (result is :no_route | :no_route_if(_))
    == any outlook in outlooks(ahead) { finds_no_route(outlook) }
  claim (result is :no_route | :no_route_if(_) | :needs_repeats)
    == any outlook in outlooks(ahead) { outlook.prospect is :off_course(_) }
  claim if result is :no_route_if(choices) {
    ahead is :awaiting(possible) and any each in possible {
      each.choices == choices and finds_no_route(each.outlook_if_so)
    }
  }

  // The last chance is one of hers, and no outcome has an earlier one.
  claim if result is :last_chance(date, to_pass) {
    any outlook in outlooks(ahead) {
      outlook.prospect is :on_course(_)
        and any chance in outlook.last_chances { chance.date == date and chance.to_pass == to_pass }
    }
  }

  claim if result is :last_chance(date, _) {
    every outlook in outlooks(ahead) {
      outlook.prospect is :qualified(_)
        or every chance in outlook.last_chances { date <= chance.date }
    }
  }

  match ahead {
    :known(_, outlook) => of_outlook(programme, outlook)
    :awaiting(possible) => of_outcomes(programme, possible)
  }
}

fn of_outcomes(programme: Programme, possible: [PossibleOutcome]) -> Urgency {
  urgencies = possible.map(each => of_outlook(programme, each.outlook_if_so))

  // "No route" needs its "if" unless it's so in every outcome. The last has her failures.
  if urgencies.find_last_where(each => each is :no_route) is some(at)
      and urgencies.any(each => each is not :no_route) {
    return :no_route_if(possible[at].choices)
  }

  most_urgent(programme, urgencies)
}

fn of_outlook(programme: Programme, outlook: Outlook) -> Urgency {
  match outlook.prospect {
    :qualified(_) => :qualified
    :off_course(:needs_repeats(_)) => :needs_repeats
    :off_course(_) => :no_route
    :on_course(_) => most_urgent(
      programme,
      outlook.last_chances.map(chance => Urgency.last_chance(chance.date, chance.to_pass)),
    )
  }
}

// Of last chances on the same day, this takes the one whose first exam is first in the programme.
fn most_urgent(programme: Programme, urgencies: [Urgency]) -> Urgency {
  urgencies.min_by(each => (each.rank(), each.exam_position(programme)))
    else panic("there's always an outcome, and a route always has a last chance")
}

fn Urgency.exam_position(self, programme: Programme) -> Int {
  :last_chance(_, to_pass) = self else return 0
  programme.exams.position(to_pass.names()[0])
    else panic("a last chance is at one of the programme's exams")
}

spec fn outlooks(ahead: Ahead) -> [Outlook] {
  match ahead {
    :known(_, outlook) => [outlook]
    :awaiting(possible) => possible.map(each => each.outlook_if_so)
  }
}

// Her page says that no route was found.
spec fn finds_no_route(outlook: Outlook) -> Bool {
  outlook.prospect is :off_course(obstacle) and obstacle is not :needs_repeats(_)
}
