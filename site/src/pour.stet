// The day's trucks: the one that's open, and the log of the others.
import json { Json }
import ./answers { Answers, Load, Project }
import ./examples
import ./likeness
import ./review
import ./truck { Truck }

// The trucks by their numbers, each as she last left it. So the open truck's copy may be missing or
// out of date. `last_number` is the highest that has ever been here.
pub data Log { trucks: Map<Int, Truck> = Map(), last_number: Int = 0 }

pub Log is Json

// The numbers of the trucks whose tickets are wanted, leaving out the open one.
pub fn Log.others(self, given: Answers, is_wanted: fn(Str) -> Bool) -> List<Int> {
  var numbers = List<Int>()
  for number, logged in @trucks {
    if number != given.number and is_wanted(logged.load.ticket) { numbers.push(number) }
  }

  numbers
}

pub fn Log.namesakes(self, given: Answers, text: Str) -> List<Int> {
  @others(given, other => likeness.has_same_number(other, text)).sorted()
}

pub data Pour { given: Answers = Answers {}, log: Log = Log {} }

// A truck that was saved before there was a log has no number yet.
pub fn open_number(given: Answers, log: Log) -> Int? {
  if given.number is none and truck.has_ticket(given.load) {
    log.last_number + 1
  } else {
    given.number
  }
}

// Every truck but the one with this number is as it was, and none has come or gone.
pub spec fn keeps_others(before: Log, after: Log, except: Int?) -> Bool {
  every number: Int {
    number == except or identical(after.trucks.get(number), before.trucks.get(number))
  }
}

// The truck that was open is in the log, with her water, her answers and what it was judged by.
pub spec fn keeps_open_truck(before: Pour, after: Log) -> Bool {
  if before.given.number is some(number) {
    after.trucks.get(number) is some(logged)
      and identical(logged.project, before.given.project)
      and identical(logged.load, Load {
        ..before.given.load,
        ticket: logged.load.ticket,
        erasing: logged.load.erasing,
      })
  } else {
    true
  }
}

// Leaves the open truck in the log, and the box empty.
pub fn Pour.close(edit self) {
  claim keeps_others(old @log, @log, open_number(old @given, old @log))
  claim keeps_open_truck(old self, @log)
  claim identical(@given.load, Load {}) and @given.number is none

  if open_number(@given, @log) is some(number) {
    @log.trucks[number] = truck.as_logged(@given)
    @log.last_number = max(@log.last_number, number)
  }

  empty_box(edit @given)
}

// She can't see the truck that she leaves, so limits from an example only go to the project.
fn empty_box(edit given: Answers) {
  given.project = given.project_to_come()
  (given.load, given.number, given.next_project) = (Load {}, none, none)
  examples.adopt_limits(edit given)
}

pub fn Pour.open(edit self, number: Int) {
  claim keeps_others(old @log, @log, open_number(old @given, old @log))
  claim if old @log.trucks.get(number) is some(logged)
      and open_number(old @given, old @log) != number {
    @given.number == number
      and identical(@given.load, logged.load)
      and identical(@given.project, logged.project)
      and keeps_open_truck(old self, @log)
  }

  if not @log.trucks.has(number) and open_number(@given, @log) != number { return }
  @close()
  found = @log.trucks.get(number) else panic("it was in the log, or has just been put there")
  put_in_box(edit @given, number, found)
}

// Its number isn't given again, so no other truck comes to have its name.
pub fn Pour.remove(edit self, number: Int) {
  claim keeps_others(old @log, @log, number) and not @log.trucks.has(number)
  claim @given.number != number
  claim if open_number(old @given, old @log) != number { identical(@given, old @given) }

  if open_number(@given, @log) == number { @close() }
  _ = @log.trucks.swap_remove(number)
}

pub fn Pour.clear(edit self) {
  @log = Log {}
  empty_box(edit @given)
}

// Takes out an open truck that has turned out to be another's copy.
pub fn Pour.drop_open(edit self) {
  if @given.number is some(number) { _ = @log.trucks.swap_remove(number) }
  empty_box(edit @given)
}

fn put_in_box(edit given: Answers, number: Int, chosen: Truck) {
  given.next_project = given.project_to_come()
  (given.project, given.load, given.number) = (chosen.project, chosen.load, number)
}

// Goes back to the trucks as they were, with the project as it is now.
pub fn Pour.go_back(edit self, before: Pour) {
  @log = before.log
  if open_number(before.given, before.log) is some(number) {
    return put_in_box(edit @given, number, truck.as_logged(before.given))
  }

  empty_box(edit @given)
  @given.load = before.given.load
}

// What she changes of the project applies to the open truck, and to the trucks yet to come.
pub fn apply(edit given: Answers, change: fn(edit Answers)) {
  if given.next_project is some(project) {
    var to_come = Answers { ..given, project }
    change(edit to_come)
    given.next_project = to_come.project
  }

  change(edit given)
}

// The open truck may lack a limit that the project has, and mustn't get an example's for it.
pub fn adopt_limits(edit given: Answers) {
  own = given.project_to_come().settings
  given.typed_in_example.retain((setting, _) => (own.get(setting) else "").is_blank())
  apply(edit given, it => examples.adopt_limits(edit it))
}

// Its labels, units and absorptions stay, since those say what its ticket means.
pub fn use_project_limits(edit given: Answers) {
  Project { settings, counts_supplements, .. } = given.project_to_come()
  (given.project.settings, given.project.counts_supplements) = (settings, counts_supplements)
  review.drop_lapsed(edit given)
}
