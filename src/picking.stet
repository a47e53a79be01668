// Picks a limited number of icons, all that one application lacks at a time. An application is
// given by its position.
import ./names { Name }

// The icons that one step adds, and the applications that get their last icon from it.
pub data Round { names: List<Name>, completed: List<Int> }

pub type Picker {
  pub readonly room: Int,                 // how many more icons fit
  pub readonly lacking: List<Set<Name>>,  // what each application needs beyond the rounds
  pub readonly rounds: List<Round> = [],
  users: Map<Name, List<Int>>,  // so that a round visits only the applications it helps
}
  claim every app, names in @lacking {
    every name in names { @users.has(name) and @users[name].has(app) }
  }

// Takes the applications in `first`, and then the one that lacks the fewest icons, until none fits.
// A tie goes to the earlier application.
pub fn pick(needs: [Set<Name>], max_icons: Int, first: [Int]) -> Picker {
  require max_icons >= 0

  claim result.is_true_to(needs, max_icons)
  claim every names in result.lacking { names.is_empty() or names.size > result.room }

  var picker = Picker(needs, max_icons)
  for app in first {
    invariant picker.is_true_to(needs, max_icons)

    if picker.fits(app) { picker.complete(app) }
  }

  while picker.nearest() is some(app) {
    invariant picker.is_true_to(needs, max_icons)

    picker.complete(app)
  }

  picker
}

// Whether the rounds keep to the limit, each completes what it says, and every application is
// either in a round or lacks just the icons that no round has.
pub spec fn Picker.is_true_to(self, needs: [Set<Name>], max_icons: Int) -> Bool {
  @room >= 0
    and @room + @rounds.sum(round => round.names.size) == max_icons
    and @lacking.size == needs.size
    and every app in 0..needs.size {
      every name: Name {
        @lacking[app].has(name)
          == (needs[app].has(name) and not is_picked(@rounds, @rounds.size, name))
      }
    }
    and every at, round in @rounds {
      every app in round.completed {
        0 <= app < needs.size and every name in needs[app] { is_picked(@rounds, at + 1, name) }
      }
    }
    and every app in 0..needs.size {
      needs[app].is_empty()
        or not @lacking[app].is_empty()
        or any round in @rounds { round.completed.has(app) }
    }
}

// Whether one of the first `count` rounds adds this icon.
pub spec fn is_picked(rounds: [Round], count: Int, name: Name) -> Bool {
  any at, round in rounds { at < count and round.names.has(name) }
}

fn Picker.new(needs: [Set<Name>], room: Int) -> Picker {
  claim result.room == room and identical(result.lacking, needs) and result.rounds.is_empty()

  var users = Map<Name, List<Int>>()
  for app, names in needs {
    invariant every i in 0..app {
      every name in needs[i] { users.has(name) and users[name].has(i) }
    }

    for name in names {
      invariant every i in 0..app {
        every each in needs[i] { users.has(each) and users[each].has(i) }
      }

      invariant every each in names {
        _rest.has(each) or (users.has(each) and users[each].has(app))
      }

      users.get_or_insert(name, []).push(app)
    }
  }

  Picker { room, lacking: copy needs, users }
}

fn Picker.fits(self, app: Int) -> Bool { 0 < @lacking[app].size <= @room }

// Returns the application that lacks the fewest icons, of those that fit.
fn Picker.nearest(self) -> Int? {
  claim if result is none {
    every names in @lacking { names.is_empty() or names.size > @room }
  }

  app = try @lacking.find_min_by(names => (names.is_empty(), names.size))
  if @fits(app) { app } else { none }
}

fn Picker.complete(edit self, app: Int) {
  require @fits(app)

  claim @rounds.size == (old @rounds).size + 1 and @rounds[..@rounds.size - 1] == old @rounds
  claim @room == old @room - @rounds[@rounds.size - 1].names.size and @room >= 0
  claim is_round(
    old @lacking,
    @rounds[@rounds.size - 1].names,
    @rounds[@rounds.size - 1].completed,
    @lacking,
  )

  names = @lacking[app].keys()
  var completed = List<Int>()
  for at, name in names {
    invariant is_round(old @lacking, names[..at], completed, @lacking)

    spec before = @lacking
    for done, user in @users[name] {
      invariant @lacking.size == before.size
      invariant every i in 0..before.size {
        every each: Name {
          @lacking[i].has(each)
            == (before[i].has(each) and not (each == name and @users[name][..done].has(i)))
        }
      }

      invariant are_completed(old @lacking, completed, @lacking)

      @lacking[user].swap_remove(name)
      if @lacking[user].is_empty() { completed.push(user) }
    }
  }

  @room -= names.size
  @rounds.push(Round { names, completed })
}

// Whether each application has lost just these names, and `completed` has those that were emptied.
spec fn is_round(before: [Set<Name>], names: [Name], completed: [Int], after: [Set<Name>]) -> Bool {
  after.size == before.size
    and every app in 0..before.size {
      every name: Name {
        after[app].has(name) == (before[app].has(name) and not names.has(name))
      }
    }
    and are_completed(before, completed, after)
}

spec fn are_completed(before: [Set<Name>], completed: [Int], after: [Set<Name>]) -> Bool {
  after.size == before.size
    and every app in completed { 0 <= app < after.size and after[app].is_empty() }
    and every app in 0..after.size {
      before[app].is_empty() or not after[app].is_empty() or completed.has(app)
    }
}
