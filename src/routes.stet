// The game's routes, from the easiest to the hardest.
import ./route { Route, Ticket }

pub const routes: List<Route> = [
  Route {
    title: "Sunny Side",
    tip: "Gloom beside Cheer cheers up, and then passes it on.",
    seat_count: 4,
    stops: ["Depot", "Sunny Side"],
    tickets: [
      Ticket { on: 0, starts: :gloom, off: 1, ends: :cheer },
      Ticket { on: 0, starts: :gloom, off: 1, ends: :cheer },
      Ticket { on: 0, starts: :cheer, off: 1, ends: :cheer },
    ],
  },
  Route {
    title: "Cold Shoulder",
    tip: "The front of the bus changes first, so the order matters.",
    seat_count: 4,
    stops: ["Depot", "Ice Rink"],
    tickets: [
      Ticket { on: 0, starts: :temper, off: 1, ends: :gloom },
      Ticket { on: 0, starts: :cheer, off: 1, ends: :cheer },
      Ticket { on: 0, starts: :gloom, off: 1, ends: :cheer },
    ],
  },
  Route {
    title: "Musical Chairs",
    tip: "Anyone uncomfortable moves, and takes their mood along.",
    seat_count: 4,
    stops: ["Depot", "Bandstand", "Opera"],
    tickets: [
      Ticket { on: 0, starts: :cheer, off: 2, ends: :worry },
      Ticket { on: 0, starts: :temper, off: 1, ends: :temper },
      Ticket { on: 1, starts: :worry, off: 2, ends: :temper },
    ],
  },
  Route {
    title: "Monday Morning",
    tip: "One smile can go a long way. Dev would rather it didn't.",
    seat_count: 7,
    stops: ["Suburbs", "Bakery", "Flyover", "Offices"],
    tickets: [
      Ticket { on: 0, starts: :gloom, off: 3, ends: :cheer },
      Ticket { on: 0, starts: :gloom, off: 3, ends: :cheer },
      Ticket { on: 1, starts: :gloom, off: 3, ends: :cheer },
      Ticket { on: 1, starts: :gloom, off: 3, ends: :gloom },
      Ticket { on: 1, starts: :gloom, off: 3, ends: :cheer },
      Ticket { on: 2, starts: :cheer, off: 3, ends: :cheer },
    ],
  },
  Route {
    title: "Exam Day",
    tip: "Two Worries wind each other up, and the one in front snaps.",
    seat_count: 5,
    stops: ["Dorms", "Library", "Cafe", "Exam Hall"],
    tickets: [
      Ticket { on: 0, starts: :gloom, off: 3, ends: :worry },
      Ticket { on: 0, starts: :worry, off: 3, ends: :temper },
      Ticket { on: 1, starts: :cheer, off: 3, ends: :worry },
      Ticket { on: 2, starts: :worry, off: 3, ends: :temper },
    ],
  },
  Route {
    title: "Market Day",
    tip: "Whoever steps off leaves a seat, and someone else will need it.",
    seat_count: 5,
    stops: ["Farm Gate", "Mill", "Market", "Town Hall"],
    tickets: [
      Ticket { on: 0, starts: :temper, off: 2, ends: :gloom },
      Ticket { on: 0, starts: :cheer, off: 1, ends: :worry },
      Ticket { on: 1, starts: :gloom, off: 3, ends: :gloom },
      Ticket { on: 1, starts: :cheer, off: 3, ends: :temper },
      Ticket { on: 2, starts: :worry, off: 3, ends: :worry },
    ],
  },
  Route {
    title: "Seaside Special",
    tip: "A mood changes once a stop, and Cy has to change twice.",
    seat_count: 6,
    stops: ["Station", "Dunes", "Pier", "Lighthouse"],
    tickets: [
      Ticket { on: 0, starts: :gloom, off: 3, ends: :cheer },
      Ticket { on: 0, starts: :temper, off: 1, ends: :gloom },
      Ticket { on: 0, starts: :cheer, off: 2, ends: :temper },
      Ticket { on: 1, starts: :worry, off: 2, ends: :worry },
      Ticket { on: 2, starts: :cheer, off: 3, ends: :cheer },
    ],
  },
  Route {
    title: "Match Day",
    tip: "Work back from the last stop: who must sit beside whom?",
    seat_count: 6,
    stops: ["High Street", "The Crown", "Chip Shop", "Car Park", "Stadium"],
    tickets: [
      Ticket { on: 0, starts: :temper, off: 3, ends: :gloom },
      Ticket { on: 0, starts: :cheer, off: 4, ends: :temper },
      Ticket { on: 1, starts: :cheer, off: 4, ends: :temper },
      Ticket { on: 1, starts: :gloom, off: 2, ends: :cheer },
      Ticket { on: 2, starts: :worry, off: 4, ends: :temper },
      Ticket { on: 3, starts: :cheer, off: 4, ends: :worry },
    ],
  },
  Route {
    title: "Wedding Party",
    tip: "Bo goes the long way round: Cheer, then Worry, then Temper.",
    seat_count: 7,
    stops: ["Florist", "Tailor", "Chapel", "Gardens", "Ballroom"],
    tickets: [
      Ticket { on: 0, starts: :cheer, off: 1, ends: :cheer },
      Ticket { on: 0, starts: :gloom, off: 4, ends: :temper },
      Ticket { on: 1, starts: :temper, off: 3, ends: :gloom },
      Ticket { on: 1, starts: :temper, off: 4, ends: :cheer },
      Ticket { on: 2, starts: :gloom, off: 4, ends: :gloom },
      Ticket { on: 2, starts: :worry, off: 4, ends: :gloom },
      Ticket { on: 3, starts: :cheer, off: 4, ends: :worry },
    ],
  },
  Route {
    title: "Last Bus Home",
    tip: "It's late, it's crowded, and nobody is at their best.",
    seat_count: 8,
    stops: ["Theater", "Hospital", "Docks", "Night Market", "Home"],
    tickets: [
      Ticket { on: 0, starts: :temper, off: 4, ends: :gloom },
      Ticket { on: 0, starts: :cheer, off: 4, ends: :temper },
      Ticket { on: 0, starts: :temper, off: 1, ends: :temper },
      Ticket { on: 1, starts: :gloom, off: 4, ends: :temper },
      Ticket { on: 1, starts: :cheer, off: 4, ends: :worry },
      Ticket { on: 2, starts: :cheer, off: 3, ends: :worry },
      Ticket { on: 2, starts: :temper, off: 4, ends: :gloom },
      Ticket { on: 3, starts: :worry, off: 4, ends: :temper },
    ],
  },
]
