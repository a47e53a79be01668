// Picks a limited number of icons, all that one application lacks at a time. An application is
// given by its position.
import ./names { Name }

// The icons that one step adds, and the applications that get their last icon from it.
pub data Round { names: List<Name>, completed: List<Int> }

pub type Picker {
  pub readonly room: Int,                 // how many more icons fit
  pub readonly lacking: List<Set<Name>>,  // what each application needs beyond the rounds
  pub readonly rounds: List<Round> = [],
  users: Map<Name, List<Int>>,  // so that a round visits only the applications it helps
}

// Takes the applications in `first`, and then the one that lacks the fewest icons, until none fits.
// A tie goes to the earlier application.
pub fn pick(take needs: List<Set<Name>>, max_icons: Int, first: [Int]) -> Picker {
  var picker = Picker(needs, max_icons)
  for app in first {
    if picker.fits(app) { picker.complete(app) }
  }

  while picker.nearest() is some(app) { picker.complete(app) }
  picker
}

fn Picker.new(take needs: List<Set<Name>>, room: Int) -> Picker {
  var users = Map<Name, List<Int>>()
  for app, names in needs {
    for name in names { users.get_or_insert(name, []).push(app) }
  }

  Picker { room, lacking: needs, users }
}

fn Picker.fits(self, app: Int) -> Bool { 0 < @lacking[app].size <= @room }

// Returns the application that lacks the fewest icons, of those that fit.
fn Picker.nearest(self) -> Int? {
  app = try @lacking.find_min_by(names => (names.is_empty(), names.size))
  if @fits(app) { app } else { none }
}

fn Picker.complete(edit self, app: Int) {
  require @fits(app)

  names = @lacking[app].keys()
  var completed = List<Int>()
  for name in names {
    for user in @users[name] {
      @lacking[user].swap_remove(name)
      if @lacking[user].is_empty() { completed.push(user) }
    }
  }

  @room -= names.size
  @rounds.push(Round { names, completed })
}
