// The carnival's four parades. A route is the same every time, but its proposals change.
import random
import ./band { Pace }
import ./goose { Goose }
import ./head { Answer }
import ./parade { Parade }
import ./petition { Petition }
import ./postbag { Postbag }
import ./proposal { Merit, Proposal }
import ./statute_book { Decision }
import ./units { centimeter, meter }
import ./walker { Across }

// A term has these days in this order.
pub table Day | weekday: Str | morning_after: Str | title: Str      | band_pace: Pace | kind: Kind {
  market      | "Friday"     | "Saturday"         | "Market Day"    | 120             | :revel
  goose_fair  | "Saturday"   | "Sunday"           | "Goose Fair"    | 280             | :revel
  lanterns    | "Sunday"     | "Monday"           | "Lantern Night" | 440             | :revel
  polling     | "Monday"     | "Tuesday"          | "Polling Day"   | 280             | :poll
}

// What sets Polling Day apart. A day that `is_single` can be walked by itself, outside a term. On
// one that `is_impartial`, the clerk gives no hints. One that `is_shuffled` has its proposals in
// any order, so that a proposal's place doesn't give its merit away either.
pub table Kind | is_single: Bool | is_impartial: Bool | is_shuffled: Bool {
  revel        | true            | false              | false
  poll         | false           | true               | true
}

pub const single_days: List<Day> = Day.all.filter(day => day.kind.is_single)

pub const last_day = Day.all[Day.all.size - 1]

pub fn Day.next_single(self) -> Day? { single_days.first_where(day => Int(day) > Int(self)) }

// The wise answer, if the clerk may let it show. An impartial one waits until it's too late.
pub fn Day.hint(self, petition: Petition) -> Answer? {
  claim (result is none) == (self == :polling and petition.heard is none)
  claim if result is some(answer) { answer == petition.proposal.merit.wise_answer }

  if @kind.is_impartial and petition.heard is none { return none }
  petition.proposal.merit.wise_answer
}

table Lane | across: Across {
  far      | -52 * centimeter
  middle   | 0
  near     | 52 * centimeter
}

// Each is placed in meters from the start.
type Sight = petition(Int, Merit) | goose(Int, Lane)

const market_route: List<Sight> = [
  :petition(8, :good),
  :petition(19, :bad),
  :petition(29, :good),
  :petition(38, :bad),
  :petition(44, :bad),
  :petition(50, :good),
]

const goose_fair_route: List<Sight> = [
  :goose(6, :middle),
  :petition(9, :good),
  :goose(16, :middle),
  :petition(18, :bad),
  :petition(24, :good),
  :petition(35, :thorny),
  :goose(42, :far),
  :goose(42, :near),
  :petition(44, :bad),
  :petition(48, :good),
  :goose(54, :middle),
  :petition(56, :good),
  :petition(60, :bad),
]

const lanterns_route: List<Sight> = [
  :petition(8, :bad),
  :petition(12, :good),
  :petition(16, :bad),
  :petition(25, :thorny),
  :goose(30, :far),
  :goose(30, :near),
  :petition(32, :bad),
  :goose(35, :middle),
  :petition(36, :bad),
  :petition(41, :good),
  :goose(46, :far),
  :goose(46, :middle),
  :petition(53, :thorny),
  :petition(58, :good),
  :petition(61, :bad),
  :petition(64, :good),
]

const polling_route: List<Sight> = [
  :petition(10, :good),
  :petition(20, :good),
  :petition(30, :good),
  :petition(40, :bad),
  :petition(50, :bad),
  :petition(60, :bad),
  :petition(70, :thorny),
  :petition(80, :thorny),
]

fn Day.route(self) -> List<Sight> {
  match self {
    :market => market_route
    :goose_fair => goose_fair_route
    :lanterns => lanterns_route
    :polling => polling_route
  }
}

// Draws a proposal for each of the day's ordinary petitions.
pub fn Day.draw(self, edit postbag: Postbag) -> List<Proposal> {
  @merits().map(merit => postbag.draw(merit))
}

// Puts what was drawn in the order that it has in a term.
pub fn Day.arrange(self, edit drawn: List<Proposal>, edit generator: random.Rng) {
  if @kind.is_shuffled { generator.shuffle(edit drawn) }
}

// Whether `draw` and then `arrange` could have given proposals of these merits, in this order.
pub fn Day.fits(self, proposals: [Proposal]) -> Bool {
  merits = proposals.map(it => it.merit)
  if not @kind.is_shuffled { return merits == @merits() }
  merits.sorted_by(it => Int(it)) == @merits().sorted_by(it => Int(it))
}

pub fn Day.merits(self) -> List<Merit> { @stops().map(((_, merit)) => merit) }

fn Day.stops(self) -> List<(Int, Merit)> {
  @route()
    .filter_map(sight => if sight is :petition(meters, merit) { (meters, merit) } else { none })
}

pub fn Day.geese(self) -> List<Goose> {
  @route().filter_map(sight => {
    :goose(meters, lane) = sight else return none
    Goose { at: meters * meter, across: lane.across }
  })
}

const meters_between_appeals = 10

// There's an ordinary proposal for each of the route's places, and the appeals come after them.
pub fn Day.petitions(self, ordinary: [Proposal], appeals: [Decision]) -> List<Petition> {
  claim every petition in result {
    if petition.appeal_against is some(earlier) {
      appeals.has(earlier) and earlier.proposal == petition.proposal
    }
  }

  var petitions = List<Petition>(), last_meters = 0
  for place, (meters, _) in @stops() {
    petitions.push(Petition { proposal: ordinary[place], at: meters * meter })
    last_meters = meters
  }

  for earlier in appeals {
    last_meters += meters_between_appeals
    petitions.push(Petition {
      proposal: earlier.proposal,
      at: last_meters * meter,
      appeal_against: earlier,
    })
  }

  petitions
}

// A parade that's walked by itself, outside a term.
pub fn Day.parade(self, edit postbag: Postbag) -> Parade {
  Parade(@petitions(@draw(edit postbag), []), @geese(), @band_pace)
}
