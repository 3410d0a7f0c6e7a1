// The day's trucks: the one that's open, and the log of the others.
import json { Json }
import ./answers { Answers, Load, Project }
import ./examples
import ./likeness
import ./review
import ./truck { Truck }

// The trucks by their places in the order of arrival, each as she last left it. So the open truck's
// copy may be missing or out of date. `last_place` is the highest that has ever been here.
pub data Log { trucks: Map<Int, Truck> = Map(), last_place: Int = 0 }

pub Log is Json { last_place as "last_number" }

// The places of the trucks whose tickets are wanted, leaving out the open one.
pub fn Log.others(self, given: Answers, is_wanted: fn(Str) -> Bool) -> List<Int> {
  var places = List<Int>()
  for place, logged in @trucks {
    if place != given.place and is_wanted(logged.load.ticket) { places.push(place) }
  }

  places
}

pub fn Log.namesakes(self, given: Answers, text: Str) -> List<Int> {
  @others(given, other => likeness.has_same_number(other, text)).sorted()
}

pub data Pour { given: Answers = Answers {}, log: Log = Log {} }

// A truck that was saved before there was a log has no place yet.
pub fn open_place(given: Answers, log: Log) -> Int? {
  if given.place is none and truck.has_ticket(given.load) {
    log.last_place + 1
  } else {
    given.place
  }
}

// Every truck but the one at this place is as it was, and none has come or gone.
pub spec fn keeps_others(before: Log, after: Log, except: Int?) -> Bool {
  every place: Int {
    place == except or identical(after.trucks.get(place), before.trucks.get(place))
  }
}

// The truck that was open is in the log, with her water, her answers and what it was judged by.
pub spec fn keeps_open_truck(before: Pour, after: Log) -> Bool {
  if before.given.place is some(place) {
    after.trucks.get(place) is some(logged)
      and identical(logged.project, before.given.project)
      and identical(logged.load, Load {
        ..before.given.load,
        ticket: logged.load.ticket,
        erasing: logged.load.erasing,
      })
  } else {
    true
  }
}

// Leaves the open truck in the log, and the box empty.
pub fn Pour.close(edit self) {
  claim keeps_others(old @log, @log, open_place(old @given, old @log))
  claim keeps_open_truck(old self, @log)
  claim identical(@given.load, Load {}) and @given.place is none

  if open_place(@given, @log) is some(place) {
    @log.trucks[place] = truck.as_logged(@given)
    @log.last_place = max(@log.last_place, place)
  }

  empty_box(edit @given)
}

// She can't see the truck that she leaves, so limits from an example only go to the project.
fn empty_box(edit given: Answers) {
  given.project = given.project_to_come()
  (given.load, given.place, given.next_project) = (Load {}, none, none)
  examples.fill_blank_limits(edit given)
}

pub fn Pour.open(edit self, place: Int) {
  claim keeps_others(old @log, @log, open_place(old @given, old @log))
  claim if old @log.trucks.get(place) is some(logged)
      and open_place(old @given, old @log) != place {
    @given.place == place
      and identical(@given.load, logged.load)
      and identical(@given.project, logged.project)
      and keeps_open_truck(old self, @log)
  }

  if not @log.trucks.has(place) and open_place(@given, @log) != place { return }
  @close()
  found = @log.trucks.get(place) else panic("it was in the log, or has just been put there")
  put_in_box(edit @given, place, found)
}

// Its place isn't given again, so no other truck comes to have its name.
pub fn Pour.remove(edit self, place: Int) {
  claim keeps_others(old @log, @log, place) and not @log.trucks.has(place)
  claim @given.place != place
  claim if open_place(old @given, old @log) != place { identical(@given, old @given) }

  if open_place(@given, @log) == place { @close() }
  _ = @log.trucks.swap_remove(place)
}

pub fn Pour.clear(edit self) {
  @log = Log {}
  empty_box(edit @given)
}

// Takes out an open truck that has turned out to be another's copy.
pub fn Pour.drop_open(edit self) {
  if @given.place is some(place) { _ = @log.trucks.swap_remove(place) }
  empty_box(edit @given)
}

fn put_in_box(edit given: Answers, place: Int, chosen: Truck) {
  given.next_project = given.project_to_come()
  (given.project, given.load, given.place) = (chosen.project, chosen.load, place)
}

// Goes back to the trucks as they were, with the project as it is now.
pub fn Pour.go_back(edit self, before: Pour) {
  @log = before.log
  if open_place(before.given, before.log) is some(place) {
    return put_in_box(edit @given, place, truck.as_logged(before.given))
  }

  empty_box(edit @given)
  @given.load = before.given.load
}

// What she changes of the project applies to the open truck, and to the trucks yet to come.
pub fn apply(edit given: Answers, change: fn(edit Answers)) {
  if given.next_project is some(project) {
    var to_come = Answers { ..given, project }
    change(edit to_come)
    given.next_project = to_come.project
  }

  change(edit given)
}

// The open truck may lack a limit that the project has, and mustn't get an example's for it.
pub fn carry_example_limits(edit given: Answers) {
  own = given.project_to_come().settings
  given.typed_in_example.retain((setting, _) => (own.get(setting) else "").is_blank())
  apply(edit given, it => examples.fill_blank_limits(edit it))
}

// Its labels, units and absorptions stay, since those say what its ticket means.
pub fn use_project_limits(edit given: Answers) {
  Project { settings, counts_supplements, .. } = given.project_to_come()
  (given.project.settings, given.project.counts_supplements) = (settings, counts_supplements)
  review.drop_lapsed(edit given)
}
